// There's no server, so a team pools its remarks by passing files around.
import browser
import icons { Icon }
import json
import uploads
import widgets/dialog
import ../state/share
import ../state/store
import ./comparison { Comparison }

pub view ShareButton() {
  var is_open = false

  <button class="ghost" on.click={@is_open = true}><Icon name={icons.users}/> "Share"</button>
  if @is_open { <ShareDialog on.close={@is_open = false}/> }
}

view ShareDialog(on.close) {
  live session = share.session()

  <dialog.Dialog class="share" aria-label="Share this review" on.close={on.close()}>
    <div class="stack">
      <h2>"Share this review"</h2>
      <p>
        "Remarks are saved in this browser only. To pool them, each reviewer sends the designer a file. "
        "Adding one brings in its new remarks, and lists whatever else differs, for you to take or leave."
      </p>
      <button
        class="primary"
        on.click={Files.download(File([json.encode(store.review)], "review.json"))}
      >
        <Icon name={icons.download}/> "Save the review to a file"
      </button>
      <uploads.DropZone class="empty" on.files={for file in value { @session.add(file) }}>
        <p>"Drop your teammates' files here."</p>
        <uploads.FileButton accept=".json" on.files={for file in value { @session.add(file) }}>
          "Choose files"
        </uploads.FileButton>
      </uploads.DropZone>
      <div id="added-files" class="stack" tabindex="-1">
        <div id="outcomes" role="status">
          for i, outcome in @session.outcomes key i { <p>{outcome}</p> }
        </div>
        for file_number, file in @session.files key file_number {
          <Comparison session={@session} file={file} file_number={file_number}/>
        }
      </div>
      <div class="row"><button class="end" on.click={on.close()}>"Done"</button></div>
    </div>
  </dialog.Dialog>
}
