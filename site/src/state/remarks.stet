// The review, which is saved in the browser and is the same in each of its tabs.
import storage
import ../mockups/sample
import ../rules/device { Device }
import ../rules/remark { Remark }

live store = storage.slot("review", sample.first_review())

pub live review = @store.value
pub live all = @review.remarks

pub fn set_resolved(id: Str, device: Device, is_resolved: Bool) {
  @store.change(it => it.set_resolved(id, device, is_resolved))
}

pub fn add(remark: Remark) { _ = @store.change(it => it.add(remark)) }
