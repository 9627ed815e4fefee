// The controls for choosing rows of the change list, and joining them under a title.
import icons { Icon }
import widgets/dialog
import ../rules/changes { Change }
import ../state/choosing { Naming }
import ../state/store
import ./remark_parts { Number }

// Join may be many presses of Tab away, so Enter presses it from here.
pub view Chooser(change: Change, name: Str) {
  <label class="chooser" data-tip="Choose, to join">
    <input
      type="checkbox"
      aria-label="Choose {name}"
      checked={choosing.is_ticked(change)}
      on.change={choosing.set_ticked(change, checked)}
      on.keydown.enter.prevent={choosing.begin_join()}
    />
  </label>
}

pub view JoinBar() {
  live count = choosing.chosen.size

  <div class="join-bar" class.active={@count > 0}>
    <p id="join-status" role="status">
      if @count == 0 {
        "Tick rows that ask for the same change, to join them."
      } else if @count == 1 {
        "1 row is chosen. Tick another under {choosing.chosen[0].component.label}."
      } else if choosing.can_join {
        "{@count} rows are chosen."
      } else {
        "Only rows of one component can be joined."
      }
    </p>
    <button class="ghost small" disabled={@count == 0} on.click={choosing.clear()}>"Clear"</button>
    <button
      class="small"
      class.primary={choosing.can_join}
      disabled={not choosing.can_join}
      data-tip="Or press Enter on a row's box"
      on.click={choosing.begin_join()}
    >
      <Icon name={icons.merge}/> "Join"
    </button>
  </div>
}

pub view TitleDialog(naming: Naming) {
  heading = if naming.is_new { "Join these remarks" } else { "Edit the title" }

  <dialog.Dialog aria-label={heading} on.close={choosing.cancel()}>
    <form on.submit={choosing.submit()}>
      <h2>{heading}</h2>
      <div class="numbers">
        for remark in store.review.among(naming.ids) { <Number remark={remark}/> }
      </div>
      <label>
        "Title"
        <textarea
          autofocus
          value={choosing.title}
          on.input={choosing.set_title(value)}
          on.keydown.enter.prevent={choosing.submit()}
        ></textarea>
      </label>
      if choosing.title.is_blank() {
        <small class="danger" role="alert">"A change needs a title."</small>
      }
      <footer>
        <button type="button" class="ghost" on.click={choosing.cancel()}>"Cancel"</button>
        <button class="primary" disabled={choosing.title.is_blank()}>"Save"</button>
      </footer>
    </form>
  </dialog.Dialog>
}
