// The review, which is saved in the browser and is the same in each of its tabs.
import json
import router
import storage
import widgets/toasts
import ../mockups/catalog
import ../mockups/sample
import ../rules/review { Review }
import ./history

// What an older version of the page saved stands in until the first change. It isn't copied as the
// page opens, when a newer review may still be on its way back from a crash.
live old_slot = storage.slot("review", sample.first_review(), from_text: read_saved)

// Only :unsent outlasts a crash. Undoing past another tab's change would erase that change.
live slot = storage.slot(
  "review",
  @old_slot.value,
  from_text: read_saved,
  area: :unsent,
  on.outside_change: history.clear(),
)

pub live review = @slot.value

task warn_if_unreadable {
  run while @slot.is_unreadable or (@slot.found is none and @old_slot.is_unreadable)

  stand_in = if @old_slot.found is none { "the sample" } else { "an older copy" }
  toasts.show(
    "The saved review couldn't be read, so this is {stand_in}.",
    kind: :error,
    duration: 0s,
  )
}

task guard_unsaved_review {
  run while @slot.has_failed

  await router.ask_before_leaving("Leave without saving the review?")
}

// An older version of the page saved no deletions, but every review began as the sample.
fn read_saved(text: Str) -> Review? {
  var saved = try json.try_decode<Review>(text)
  saved.note_deletions_since(sample.first_review())
  saved.fit_joins(catalog.screens)
  saved
}

// Changes the newest saved review, which may be ahead of the one that this tab shows. Returns that
// review as it was, and the closure's result. This adds no step of Undo, as `history.change` does.
pub fn change<R: Owned, E>(make_change: pure fn(edit Review) -> R fails E) -> (Review, R) fails E {
  @slot.change(it => {
    before = copy it
    (before, make_change(edit it))
  })
}
