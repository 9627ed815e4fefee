// What a designer can do to joined changes.
import widgets/toasts
import ../mockups/catalog
import ../rules/device { Device }
import ../rules/joining { Join, Joining }
import ./history

data ChangedElsewhere {}

// However many there are, they're one step of Undo. Returns false if they were refused.
pub fn make(wanted: [Joining]) -> Bool {
  history.change(it => {
    if wanted.any(joining => it.joins_with(joining.join.ids) != joining.altered) {
      fail ChangedElsewhere {}
    }

    for joining in wanted { it.join(catalog.screens, joining.join) }
  }) catch _ {
    warn_of_other_tab()
    return false
  }

  true
}

pub fn set_resolved(join: Join, device: Device, is_resolved: Bool) {
  history.change(it => {
    if not it.joins.has(join) { fail ChangedElsewhere {} }
    it.set_join_resolved(join, device, is_resolved)
  }) catch _ {
    warn_of_other_tab()
  }
}

pub fn separate(id: Str) { history.change(it => it.separate(id)) }

fn warn_of_other_tab() {
  toasts.show("Another tab changed those remarks, so that wasn't saved.", kind: :warning)
}
