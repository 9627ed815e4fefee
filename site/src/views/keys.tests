import test_tabs { css, open_tab }
import ../helpers { go_to }

with test_tabs

test "digits choose a device, except while a remark is being typed" {
  tab = open_tab("/")
  tab.press("2")
  tab.click("Edit 1")
  tab.type("Remark", "3 px? 10 perhaps")
  expect tab.name_of(css(".canvas")) == "Home on a tablet"
  expect tab.value("Remark") == "3 px? 10 perhaps"
}

test "Escape asks before it drops words, and a second Escape keeps them" {
  tab = open_tab("/")
  tab.click("Edit 1")
  tab.type("Remark", "Second thoughts")
  tab.press("escape")
  expect tab.is_visible("Discard what you've written?")
  tab.press("escape")
  expect tab.value("Remark") == "Second thoughts"
}

test "the keys undo and redo" {
  tab = open_tab("/")
  tab.click("Resolve 1 for phone")
  tab.press("ctrl+z")
  expect tab.is_visible("Pin 1, open on phone")
  tab.press("ctrl+shift+z")
  expect tab.is_visible("Pin 1, resolved on phone")
}

test "the change list has only the shortcuts that don't act on a mockup" {
  tab = open_tab("/")
  tab.press("?")
  expect tab.count(css("dialog dt")) == 9
  tab.click("Done")
  go_to(tab, "Change list")
  tab.press("?")
  expect tab.texts(css("dialog dt")) == ["Undo", "Redo", "Show these shortcuts"]
  tab.click("Done")
  tab.press("2")
  go_to(tab, "Home")
  expect tab.texts(css(".size")) == ["390 px", "768 px", "1200 px"]
}
