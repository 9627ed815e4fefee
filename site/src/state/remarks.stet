// The review, which is saved in the browser and is the same in each of its tabs.
import json
import router
import storage
import extra/undo { History }
import widgets/dialog
import widgets/toasts
import ../mockups/catalog
import ../mockups/sample
import ../rules/changes { Filter }
import ../rules/device { Device }
import ../rules/differences { Difference }
import ../rules/joining { Join, Joining }
import ../rules/numbering
import ../rules/remark { Remark, Wording }
import ../rules/review { Review }
import ../rules/taking { Taken }

var history = History<Review>.new(max_steps: 100)

// What has been taken from teammates' files since Share was opened.
pub var taken = Taken()

// What an older version of the page saved stands in until the first change. It isn't copied as the
// page opens, when a newer review may still be on its way back from a crash.
live old_store = storage.slot("review", sample.first_review(), from_text: read_saved)

// Only :unsent outlasts a crash. Undoing past another tab's change would erase that change.
live store = storage.slot(
  "review",
  @old_store.value,
  from_text: read_saved,
  area: :unsent,
  on.outside_change: @history.clear(),
)

pub live review = @store.value
pub live all = @review.remarks
pub live can_undo = @history.can_undo()
pub live can_redo = @history.can_redo()

task warn_if_unreadable {
  run while @store.is_unreadable or (@store.found is none and @old_store.is_unreadable)

  stand_in = if @old_store.found is none { "the sample" } else { "an older copy" }
  toasts.show(
    "The saved review couldn't be read, so this is {stand_in}.",
    kind: :error,
    duration: 0s,
  )
}

task guard_unsaved_review {
  run while @store.has_failed

  await router.ask_before_leaving("Leave without saving the review?")
}

// An older version of the page saved no deletions, but every review began as the sample.
fn read_saved(text: Str) -> Review? {
  var saved = try json.try_decode<Review>(text)
  saved.note_deletions_since(sample.first_review())
  saved.fit_joins(catalog.screens)
  saved
}

pub fn add(remark: Remark) { _ = change(it => it.add(remark)) }

// A remark that was deleted while it was being edited is added afresh, so the edit isn't lost.
pub fn revise(seen: Remark, wording: Wording) {
  change(it => if not it.revise(catalog.screens, seen, wording) {
    it.add(Remark(seen.id, seen.author, wording))
  })
}

pub fn set_resolved(id: Str, device: Device, is_resolved: Bool) {
  change(it => it.set_resolved(id, device, is_resolved))
}

pub fn delete(remark: Remark) {
  change(it => it.remove(remark.id))
  toasts.show("Remark {remark.number} is deleted. Undo brings it back.")
}

// However many there are, they're one step of Undo. Returns false if they were refused.
pub fn make_joins(wanted: [Joining]) -> Bool {
  change(it => {
    if wanted.any(joining => it.joins_with(joining.join.ids) != joining.altered) {
      fail ChangedElsewhere {}
    }

    for joining in wanted { it.join(catalog.screens, joining.join) }
  }) catch _ {
    warn_of_other_tab()
    return false
  }

  true
}

pub fn set_join_resolved(join: Join, device: Device, is_resolved: Bool) {
  change(it => {
    if not it.joins.has(join) { fail ChangedElsewhere {} }
    it.set_join_resolved(join, device, is_resolved)
  }) catch _ {
    warn_of_other_tab()
  }
}

fn warn_of_other_tab() {
  toasts.show("Another tab changed those remarks, so that wasn't saved.", kind: :warning)
}

pub fn separate(id: Str) { change(it => it.separate(id)) }

// This doesn't go through `change`, since it may only free a deleted remark's number for the next
// one, and that's no step of Undo.
pub fn renumber(filter: Filter) {
  (before, count) = @store.change(it => {
    earlier = copy it
    (earlier, numbering.renumber(edit it, catalog.screens, filter))
  })

  if count == 0 {
    toasts.show("The remarks are in order already.")
  } else {
    @history.record(before)
    toasts.show("{count.with_noun("remark", "remarks")} got a new number.")
  }
}

// Returns how many remarks were new.
pub fn merge(theirs: Review) -> Int {
  change(it => {
    count_before = it.remarks.size
    it.merge(theirs)
    it.remarks.size - count_before
  })
}

// However many there are, they're one step of Undo. `file` is their file's position in Share.
pub fn take_theirs(file: Int, chosen: [Difference]) {
  change(it => {
    for difference in chosen {
      differences.take_theirs(edit it, catalog.screens, difference)
    }
  }) catch reworded {
    toasts.show(
      "Another tab changed remark {reworded.latest.number}, so nothing was taken.",
      kind: :warning,
    )
    return
  }

  for difference in chosen { @taken.note(file, difference) }
}

pub fn take_joins(file: Int, chosen: [Joining]) {
  if not make_joins(chosen) { return }
  for joining in chosen { @taken.note_join(file, joining.join) }
}

pub fn forget_taken() { @taken = Taken() }

// Unlike a file, this brings back those that were deleted.
pub fn add_sample() {
  added = change(it => {
    missing = sample.first_review().remarks.filter(remark => not it.has(remark.id))
    for remark in missing { it.add(remark) }
    missing.size
  })

  toasts.show("Added {added.with_noun("remark", "remarks")} from the sample.")
}

pub action start_over() {
  skip if running

  detail = "This deletes the remarks on every screen."
  if await dialog.confirm(
    "Start an empty review?",
    detail: detail,
    accept: "Delete them all",
    is_destructive: true,
  ) {
    change(it => it.clear())
  }
}

pub fn undo() {
  var restored = copy @review
  if @history.undo(edit restored) { restore(restored, "undone") }
}

pub fn redo() {
  var restored = copy @review
  if @history.redo(edit restored) { restore(restored, "redone") }
}

data ChangedElsewhere {}

// A frozen tab can miss another's save, so this replaces only the review that it's showing. If
// that's out of date, the store takes the saved one as an outside change.
fn restore(restored: Review, verb: Str) {
  shown = copy @review
  @store.change(it => {
    if it != shown { fail ChangedElsewhere {} }
    it = restored
  }) catch _ {
    toasts.show("Another tab changed the review, so nothing was {verb}.", kind: :warning)
  }
}

fn change<R: Owned, E>(make_change: pure fn(edit Review) -> R fails E) -> R fails E {
  (before, outcome) = @store.change(it => {
    earlier = copy it
    (earlier, make_change(edit it))
  })

  if before != @review { @history.record(before) }
  outcome
}
