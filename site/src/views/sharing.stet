// There's no server, so a team pools its remarks by passing files around.
import browser
import icons { Icon }
import json
import uploads
import widgets/dialog
import ../mockups/catalog
import ../rules/differences
import ../rules/review { Review }
import ../state/remarks
import ../state/store
import ./comparison { Comparison }

data AddedFile { name: Text, review: Review }

pub view ShareButton() {
  var is_open = false

  fn close() {
    @is_open = false
    remarks.forget_taken()
  }

  <button class="ghost" on.click={@is_open = true}><Icon name={icons.users}/> "Share"</button>
  if @is_open { <ShareDialog on.close={close()}/> }
}

view ShareDialog(on.close) {
  var outcomes = List<Text>()
  var added_files = List<AddedFile>()

  action add_from(file: File) {
    queue if running

    contents = await Files.read_text(file) else ""
    name = Files.name(file)
    outcome = merge(name, contents)
    @outcomes.push("{name} {outcome}")
  }

  fn merge(name: Str, contents: Str) -> Text {
    theirs = json.try_decode<Review>(contents) else return "isn't a review."
    added = remarks.merge(theirs) catch incomplete {
      return "wasn't added, since its remark {incomplete.number} has no words or no device."
    }

    file = AddedFile { name, review: theirs }
    if not @added_files.has(file) { @added_files.push(file) }
    report(added, theirs)
  }

  <dialog.Dialog class="share" aria-label="Share this review" on.close={on.close()}>
    <div class="stack">
      <h2>"Share this review"</h2>
      <p>
        "Remarks are saved in this browser only. To pool them, each reviewer sends the designer a file. "
        "Adding one brings in its new remarks, and lists whatever else differs, for you to take or leave."
      </p>
      <button
        class="primary"
        on.click={Files.download(File([json.encode(store.review)], "review.json"))}
      >
        <Icon name={icons.download}/> "Save the review to a file"
      </button>
      <uploads.DropZone class="empty" on.files={for file in value { add_from(file) }}>
        <p>"Drop your teammates' files here."</p>
        <uploads.FileButton accept=".json" on.files={for file in value { add_from(file) }}>
          "Choose files"
        </uploads.FileButton>
      </uploads.DropZone>
      <div id="added-files" class="stack" tabindex="-1">
        <div id="outcomes" role="status">
          for i, outcome in @outcomes key i { <p>{outcome}</p> }
        </div>
        for i, file in @added_files key i {
          <Comparison name={file.name} file={file.review} position={i}/>
        }
      </div>
      <div class="row"><button class="end" on.click={on.close()}>"Done"</button></div>
    </div>
  </dialog.Dialog>
}

fn report(added: Int, theirs: Review) -> Text {
  differing = differences.count_differing(store.review, theirs)
  left_out = differences.deleted(store.review, theirs).size
  joined = differences.joined(catalog.screens, store.review, theirs).size
  var text = if added == 0 {
    "has no new remarks."
  } else {
    "added {added.with_noun("remark", "remarks")}."
  }

  if differing > 0 {
    text.add(" {differing.with_noun("remark differs", "remarks differ")}.")
  }

  if left_out > 0 {
    text.add(" {left_out.with_noun("remark was", "remarks were")} left out as deleted.")
  }

  if joined > 0 {
    text.add(" {joined.with_noun("joined change differs", "joined changes differ")}.")
  }

  text
}
