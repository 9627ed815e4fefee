import test_tabs { BrowserTab, css, open_tab }
import ../helpers { go_to }

with test_tabs

fn open_with_an_edit_begun() -> BrowserTab {
  tab = open_tab("/")
  tab.click("Edit 3")
  tab.type("Remark", "Still floats")
  tab
}

test "deleting a remark asks before it drops that remark's new words" {
  tab = open_with_an_edit_begun()
  tab.click("Delete 3")
  expect tab.is_visible("Discard what you've written?")
  tab.click("Keep writing")
  expect tab.value("Remark") == "Still floats" and tab.count(css("#remark-3")) == 1
  for step in ["Delete 3", "Discard"] { tab.click(step) }
  expect tab.count(css("#remark-3, .composer")) == 0
}

test "the browser asks before a reload, but only if there are words to lose" {
  tab = open_with_an_edit_begun()
  tab.reload()
  expect tab.browser_messages() == ["Leave site?"]
  tab.click("Edit 3")
  tab.reload()
  tab.click("Edit 3")
  tab.type("Remark", "Still floats")
  tab.click("Save")
  tab.reload()
  expect tab.browser_messages() == ["Leave site?"]
}

test "whatever is pressed, typed words are saved, or else are still there and guarded" {
  set_time_limit(120s)
  presses = each(
    "Save",
    "Cancel",
    "Edit 3",
    "Edit 5",
    "Delete 3",
    "Delete 5|Undo|Redo",
    "Resolve 3 for tablet|Follow 5, Price|Show phone|Attach to Hero",
    "Layers|Close|Share|Done",
    "More|Start an empty review|Delete them all",
  )

  tab = open_with_an_edit_begun()
  tab.set_storage_full(presses == "Save" and each(true, false))
  for target in presses.split('|') { tab.click(target) }
  if tab.is_visible("Keep writing") { tab.click("Keep writing") }
  expect tab.screen().contains("Still floats")

  go_to(tab, "Change list")
  tab.reload()
  is_saved = tab.screen().contains("Still floats")
  expect tab.browser_messages().has("Leave site?") == not is_saved
}
