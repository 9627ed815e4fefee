// The remarks, and what a reviewer can do to them.
import widgets/dialog
import widgets/toasts
import ../mockups/catalog
import ../mockups/sample
import ../rules/changes { Filter }
import ../rules/device { Device }
import ../rules/differences { Difference }
import ../rules/joining { Join, Joining }
import ../rules/numbering
import ../rules/remark { Remark, Wording }
import ../rules/review { Review }
import ../rules/taking { Taken }
import ./history
import ./joins
import ./store

// What has been taken from teammates' files since Share was opened.
pub var taken = Taken()

pub live all = store.review.remarks

pub fn add(remark: Remark) { _ = history.change(it => it.add(remark)) }

// A remark that was deleted while it was being edited is added afresh, so the edit isn't lost.
pub fn revise(seen: Remark, wording: Wording) {
  history.change(it => if not it.revise(catalog.screens, seen, wording) {
    it.add(Remark(seen.id, seen.author, wording))
  })
}

pub fn set_resolved(id: Str, device: Device, is_resolved: Bool) {
  history.change(it => it.set_resolved(id, device, is_resolved))
}

pub fn delete(remark: Remark) {
  history.change(it => it.remove(remark.id))
  toasts.show("Remark {remark.number} is deleted. Undo brings it back.")
}

// Returns how many remarks were new.
pub fn merge(theirs: Review) -> Int {
  history.change(it => {
    count_before = it.remarks.size
    it.merge(theirs)
    it.remarks.size - count_before
  })
}

// However many there are, they're one step of Undo. `file` is their file's position in Share.
pub fn take_theirs(file: Int, chosen: [Difference]) {
  history.change(it => {
    for difference in chosen {
      differences.take_theirs(edit it, catalog.screens, difference)
    }
  }) catch reworded {
    toasts.show(
      "Another tab changed remark {reworded.latest.number}, so nothing was taken.",
      kind: :warning,
    )
    return
  }

  for difference in chosen { @taken.note(file, difference) }
}

pub fn take_joins(file: Int, chosen: [Joining]) {
  if not joins.make(chosen) { return }
  for joining in chosen { @taken.note_join(file, joining.join) }
}

pub fn forget_taken() { @taken = Taken() }

// Unlike a file, this brings back those that were deleted.
pub fn add_sample() {
  added = history.change(it => {
    missing = sample.first_review().remarks.filter(remark => not it.has(remark.id))
    for remark in missing { it.add(remark) }
    missing.size
  })

  toasts.show("Added {added.with_noun("remark", "remarks")} from the sample.")
}

pub action start_over() {
  skip if running

  detail = "This deletes the remarks on every screen."
  if await dialog.confirm(
    "Start an empty review?",
    detail: detail,
    accept: "Delete them all",
    is_destructive: true,
  ) {
    history.change(it => it.clear())
  }
}
