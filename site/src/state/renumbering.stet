// The change list's Renumber button.
import widgets/toasts
import ../mockups/catalog
import ../rules/changes { Filter }
import ../rules/numbering
import ./history
import ./store

// This doesn't go through `history.change`, since it may only free a deleted remark's number for
// the next one, and that's no step of Undo.
pub fn renumber(filter: Filter) {
  (before, count) = store.change(it => numbering.renumber(edit it, catalog.screens, filter))
  if count == 0 {
    toasts.show("The remarks are in order already.")
  } else {
    history.record(before)
    toasts.show("{count.with_noun("remark", "remarks")} got a new number.")
  }
}
