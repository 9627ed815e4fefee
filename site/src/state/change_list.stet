// The remarks as changes to make, and which of them the designer has asked to see.
import browser
import widgets/toasts
import ../mockups/catalog
import ../rules/changes { Filter }
import ../rules/checklist
import ../rules/device { Device }
import ./store

pub var filter = Filter {}

pub live open_count = changes.gather(catalog.screens, store.review, Filter {}).size
pub live listed = changes.gather(catalog.screens, store.review, @filter)
pub live sections = changes.by_component(@listed)

pub fn show_only(device: Device?) { @filter.device = device }

pub fn show_resolved(has_resolved: Bool) { @filter.has_resolved = has_resolved }

pub action copy_checklist() {
  skip if running

  if await Clipboard.write(checklist.write(@sections, @filter)) {
    toasts.show("The change list is copied.", kind: :success)
  } else {
    toasts.show("This browser wouldn't copy it. Try Download.", kind: :error)
  }
}

pub fn download_checklist() {
  Files.download(File([checklist.write(@sections, @filter)], "change-list.md"))
}
