// The review, which is saved in the browser and is the same in each of its tabs.
import storage
import ../mockups/sample

live store = storage.slot("review", sample.first_review())

pub live review = @store.value
pub live all = @review.remarks
