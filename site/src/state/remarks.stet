// The remarks, and what a reviewer can do to them.
import widgets/dialog
import widgets/toasts
import ../mockups/catalog
import ../mockups/sample
import ../rules/device { Device }
import ../rules/related
import ../rules/remark { Remark, Wording }
import ./history
import ./store

pub live all = store.review.remarks

// This is kept, so that following another pin needn't look up each remark's component again.
pub live open_by_component = related.open_by_component(catalog.screens, @all)

pub fn add(remark: Remark) { _ = history.change(it => it.add(remark)) }

// A remark that was deleted while it was being edited is added afresh, so the edit isn't lost.
pub fn revise(seen: Remark, wording: Wording) {
  history.change(it => if not it.revise(catalog.screens, seen, wording) {
    it.add(Remark(seen.id, seen.author, wording))
  })
}

pub fn set_resolved(id: Str, device: Device, is_resolved: Bool) {
  history.change(it => it.set_resolved(id, device, is_resolved))
}

pub fn delete(remark: Remark) {
  history.change(it => it.remove(remark.id))
  toasts.show("Remark {remark.number} is deleted. Undo brings it back.")
}

// Unlike a file, this brings back those that were deleted.
pub fn add_sample() {
  added = history.change(it => {
    missing = sample.first_review().remarks.filter(remark => not it.has(remark.id))
    for remark in missing { it.add(remark) }
    missing.size
  })

  toasts.show("Added {added.with_noun("remark", "remarks")} from the sample.")
}

pub action start_over() {
  skip if running

  detail = "This deletes the remarks on every screen."
  if await dialog.confirm(
    "Start an empty review?",
    detail: detail,
    accept: "Delete them all",
    is_destructive: true,
  ) {
    history.change(it => it.clear())
  }
}
