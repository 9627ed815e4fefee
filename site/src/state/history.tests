import test_tabs { css, open_tab }
import ../helpers { reword_elsewhere, saved_review }

with test_tabs

test "Undo keeps 100 steps" {
  set_time_limit(120s)
  (presses, is_back) = each((99, true), (100, false))
  tab = open_tab("/")
  tab.click("Delete 5")
  for _ in 0..presses { tab.click("Resolve 1 for phone") }
  for _ in 0..100 { tab.click("Undo") }
  expect tab.is_visible(css("#remark-5")) == is_back and tab.is_disabled("Undo")
}

test "Undo can't erase another tab's work" {
  (first, second) = (open_tab("/"), open_tab("/"))
  first.click("Delete 3")
  second.click("Resolve 1 for phone")
  expect first.is_disabled("Undo")
}

test "Undo leaves alone a save that this tab missed, shows it, and says why" {
  tab = open_tab("/")
  tab.click("Resolve 1 for phone")
  reword_elsewhere(tab, 3, "Still floats")
  tab.click("Undo")
  saved = saved_review(tab).remarks
  expect saved[2].text == "Still floats" and saved[0].status.phone == :resolved
  expect tab.texts(css("#remark-3 .words")) == ["Still floats"]
  expect tab.is_visible("Pin 1, resolved on phone")
  expect tab.has_text(css(".toast"), "Another tab changed the review, so nothing was undone.")
  expect tab.is_disabled("Undo") and tab.is_disabled("Redo")
}

test "whatever follows a missed save, no run of Undo and Redo erases it" {
  set_time_limit(120s)
  tab = open_tab("/")
  for step in ["Resolve 1 for phone", "Resolve 1 for tablet", "Undo"] { tab.click(step) }
  reword_elsewhere(tab, 3, "Still floats")
  theirs = saved_review(tab)

  // These save nothing, save a change, save what's there already, and are refused.
  presses = each("Layers|Close", "Delete 5", "Edit 5|Save", "Edit 3|Major|Save|Keep writing|Cancel")
  for target in presses.split('|') { tab.click(target) }
  mine = saved_review(tab)

  for button in each("Undo Undo Undo Redo Redo", "Redo Undo Undo Undo Redo").words() {
    if tab.is_enabled(button) { tab.click(button) }
    expect [theirs, mine].has(saved_review(tab))
  }

  expect saved_review(tab) == mine and tab.texts(css("#remark-3 .words")) == ["Still floats"]
}

test "Undo and Redo still work while nothing can be saved" {
  tab = open_tab("/")
  tab.click("Resolve 1 for phone")
  tab.set_storage_full(true)
  for step in ["Resolve 1 for tablet", "Undo", "Undo"] { tab.click(step) }
  expect tab.count(css(".resolver [aria-pressed=true]")) == 0
  for step in ["Redo", "Redo"] { tab.click(step) }
  expect tab.texts(css(".resolver [aria-pressed=true]")) == ["Phone", "Tablet"]
}

// Showing the saved review would drop this tab's unsaved work, so it goes on warning instead.
test "Undo doesn't erase a missed save after one of this tab's own has failed" {
  tab = open_tab("/")
  tab.set_storage_full(true)
  tab.click("Resolve 1 for phone")
  tab.set_storage_full(false)
  reword_elsewhere(tab, 3, "Still floats")
  theirs = saved_review(tab)
  tab.click("Undo")
  expect saved_review(tab) == theirs and tab.has_text(css("[role=alert]"), "couldn't be saved")
}
