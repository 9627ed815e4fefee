// What a designer can do to joined changes.
import widgets/toasts
import ../mockups/catalog
import ../rules/device { Device }
import ../rules/joining { Join, Joining }
import ../rules/review { Review }
import ./history

pub data ChangedElsewhere {}

// Returns false if it was refused.
pub fn make(wanted: Joining) -> Bool {
  history.change(it => {
    check_up_to_date(it, wanted)
    it.join(catalog.screens, wanted.join)
  }) catch _ {
    warn_of_other_tab()
    return false
  }

  true
}

// Fails if another tab has changed how these remarks are joined since someone last looked.
pub fn check_up_to_date(review: Review, wanted: Joining) {
  if review.joins_with(wanted.join.ids) != wanted.altered { fail ChangedElsewhere {} }
}

pub fn set_resolved(join: Join, device: Device, is_resolved: Bool) {
  history.change(it => {
    if not it.joins.has(join) { fail ChangedElsewhere {} }
    it.set_join_resolved(join, device, is_resolved)
  }) catch _ {
    warn_of_other_tab()
  }
}

pub fn separate(id: Str) { history.change(it => it.separate(id)) }

pub fn warn_of_other_tab() {
  toasts.show("Another tab changed those remarks, so that wasn't saved.", kind: :warning)
}
