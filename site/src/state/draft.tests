import test_tabs { BrowserTab, css, open_tab }

with test_tabs

fn open_with_an_edit_begun() -> BrowserTab {
  tab = open_tab("/")
  tab.click("Edit 3")
  tab.type("Remark", "Still floats")
  tab
}

test "deleting a remark asks before it drops that remark's new words" {
  tab = open_with_an_edit_begun()
  tab.click("Delete 3")
  expect tab.is_visible("Discard what you've written?")
  tab.click("Keep writing")
  expect tab.value("Remark") == "Still floats" and tab.count(css("#remark-3")) == 1
  for step in ["Delete 3", "Discard"] { tab.click(step) }
  expect tab.count(css("#remark-3, .composer")) == 0
}

test "the browser asks before a reload, but only if there are words to lose" {
  tab = open_with_an_edit_begun()
  tab.reload()
  expect tab.browser_messages() == ["Leave site?"]
  tab.click("Edit 3")
  tab.reload()
  tab.click("Edit 3")
  tab.type("Remark", "Still floats")
  tab.click("Save")
  tab.reload()
  expect tab.browser_messages() == ["Leave site?"]
}
