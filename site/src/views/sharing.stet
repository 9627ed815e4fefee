// There's no server, so a team pools its remarks by passing files around.
import browser
import icons { Icon }
import json
import uploads
import widgets/dialog
import ../rules/differences
import ../rules/review { Review }
import ../state/remarks

pub view ShareButton() {
  var is_open = false

  <button class="ghost" on.click={@is_open = true}><Icon name={icons.users}/> "Share"</button>
  if @is_open { <ShareDialog on.close={@is_open = false}/> }
}

view ShareDialog(on.close) {
  var outcomes = List<Text>()

  action add_from(file: File) {
    queue if running

    contents = await Files.read_text(file) else ""
    outcome = merge(contents)
    @outcomes.push("{Files.name(file)} {outcome}")
  }

  <dialog.Dialog aria-label="Share this review" on.close={on.close()}>
    <div class="stack">
      <h2>"Share this review"</h2>
      <p>
        "Remarks are saved in this browser only. To pool them, each reviewer sends the designer a file. "
        "Adding one brings in its new remarks, and leaves those that are already here as they are."
      </p>
      <button
        class="primary"
        on.click={Files.download(File([json.encode(remarks.review)], "review.json"))}
      >
        <Icon name={icons.download}/> "Save the review to a file"
      </button>
      <uploads.DropZone class="empty" on.files={for file in value { add_from(file) }}>
        <p>"Drop your teammates' files here."</p>
        <uploads.FileButton accept=".json" on.files={for file in value { add_from(file) }}>
          "Choose files"
        </uploads.FileButton>
      </uploads.DropZone>
      <div id="outcomes" role="status">
        for i, outcome in @outcomes key i { <p>{outcome}</p> }
      </div>
      <div class="row"><button class="end" on.click={on.close()}>"Done"</button></div>
    </div>
  </dialog.Dialog>
}

fn merge(contents: Str) -> Text {
  theirs = json.try_decode<Review>(contents) else return "isn't a review."
  added = remarks.merge(theirs) catch incomplete {
    return "wasn't added, since its remark {incomplete.number} has no words or no device."
  }

  report(added, theirs)
}

fn report(added: Int, theirs: Review) -> Text {
  differing = differences.count_differing(remarks.review, theirs)
  left_out = differences.deleted(remarks.review, theirs).size
  var text = if added == 0 {
    "has no new remarks."
  } else {
    "added {added.with_noun("remark", "remarks")}."
  }

  if differing > 0 {
    text.add(" {differing.with_noun("remark differs", "remarks differ")}.")
  }

  if left_out > 0 {
    text.add(" {left_out.with_noun("remark was", "remarks were")} left out as deleted.")
  }

  text
}
