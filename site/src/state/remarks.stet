// The review, which is saved in the browser and is the same in each of its tabs.
import storage
import extra/undo { History }
import widgets/toasts
import ../mockups/sample
import ../rules/device { Device }
import ../rules/remark { Remark, Wording }
import ../rules/review { Review }

var history = History<Review>.new(max_steps: 100)

// Undoing past another tab's change would erase that change.
live store = storage.slot("review", sample.first_review(), on.outside_change: @history.clear())

pub live review = @store.value
pub live all = @review.remarks
pub live can_undo = @history.can_undo()
pub live can_redo = @history.can_redo()

// Revises the remark that has this id, or adds it if there's none. So a revision isn't lost even
// if its remark was deleted in the meantime.
pub fn write(id: Str, author: Str, wording: Wording) {
  change(it => if not it.revise(id, wording) { it.add(Remark(id, author, wording)) })
}

pub fn set_resolved(id: Str, device: Device, is_resolved: Bool) {
  change(it => it.set_resolved(id, device, is_resolved))
}

pub fn delete(remark: Remark) {
  change(it => it.remove(remark.id))
  toasts.show("Remark {remark.number} is deleted. Undo brings it back.")
}

pub fn undo() {
  var restored = copy @review
  if @history.undo(edit restored) { @store.set(restored) }
}

pub fn redo() {
  var restored = copy @review
  if @history.redo(edit restored) { @store.set(restored) }
}

fn change(make_change: pure fn(edit Review)) {
  before = @store.change(it => {
    earlier = copy it
    make_change(edit it)
    earlier
  })

  if before != @review { @history.record(before) }
}
