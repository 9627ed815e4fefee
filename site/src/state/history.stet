// Undo and Redo, and the way to change the review so that they can take it back.
import extra/undo { History }
import widgets/toasts
import ../rules/review { Review }
import ./store

var steps = History<Review>.new(max_steps: 100)

pub live can_undo = @steps.can_undo()
pub live can_redo = @steps.can_redo()

// Saves a change as one step, or as none if it leaves the review as it was.
pub fn change<R: Owned, E>(make_change: pure fn(edit Review) -> R fails E) -> R fails E {
  (before, outcome) = store.change(make_change)
  if before != store.review { record(before) }
  outcome
}

pub fn record(take before: Review) { @steps.record(before) }

pub fn clear() { @steps.clear() }

pub fn undo() {
  var restored = copy store.review
  if @steps.undo(edit restored) { restore(restored, "undone") }
}

pub fn redo() {
  var restored = copy store.review
  if @steps.redo(edit restored) { restore(restored, "redone") }
}

data ChangedElsewhere {}

// A frozen tab can miss another's save, so this replaces only the review that it's showing. If
// that's out of date, the store takes the saved one as an outside change.
fn restore(restored: Review, verb: Str) {
  shown = copy store.review
  _ = store.change(it => {
    if it != shown { fail ChangedElsewhere {} }
    it = restored
  }) catch _ {
    toasts.show("Another tab changed the review, so nothing was {verb}.", kind: :warning)
  }
}
