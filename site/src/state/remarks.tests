import test_tabs { css, open_tab }
import ../helpers {
  add_file, click_element, go_to, join_of, join_rows, open_after_older_version, reword_elsewhere,
  sample_with, saved_review, store_text,
}
import ../rules/device { everywhere }

with test_tabs

test "editing a remark keeps its number, its author and what was resolved" {
  tab = open_tab("/")
  tab.click("Edit 3")
  expect tab.value("Remark").starts_with("The button floats")
  tab.click("Resolve 3 for tablet")
  tab.type("Remark", "Still floats")
  tab.click("Shows on phone")
  tab.click("Shows on desktop")
  tab.click("Save")
  expect tab.texts(css("#remark-3 :is(.words, .credit)")) == ["Still floats", "June Okafor"]
  expect tab.is_visible("Pin 3, open on phone") and tab.is_visible("Pin 3, resolved on tablet")
  expect tab.is_visible("Pin 3, not a problem on desktop")
}

test "editing another remark asks before it drops changed words" {
  tab = open_tab("/")
  tab.click("Edit 1")
  tab.click("Edit 3")
  tab.type("Remark", "Still floats")
  tab.click("Edit 5")
  tab.click("Keep writing")
  expect tab.value("Remark") == "Still floats"
  tab.click("Edit 5")
  tab.click("Discard")
  expect tab.value("Remark").starts_with("Is $180")
}

test "an edit isn't lost when another tab has deleted its remark" {
  (first, second) = (open_tab("/"), open_tab("/"))
  first.click("Edit 3")
  first.type("Remark", "Still floats")
  second.click("Delete 3")
  first.click("Save")
  expect second.texts(css("#remark-12 :is(.words, .credit)")) == ["Still floats", "June Okafor"]
}

test "an edit doesn't erase the words that another tab has saved since it began" {
  (first, second) = (open_tab("/"), open_tab("/"))
  first.click("Edit 3")
  second.click("Edit 3")
  second.type("Remark", "Still floats")
  second.click("Save")
  for step in ["Blocker", "Save"] { first.click(step) }
  expect second.texts(css("#remark-3 .words")) == ["Still floats"]
  expect first.is_visible(
    "It now says “Still floats” (Minor, for tablet and desktop, on Home › Hero › Search bar)"
  )
  first.click("Keep writing")
  expect first.is_checked("Blocker") and second.texts(css("#remark-3 .words")) == ["Still floats"]

  // A change that comes while the question is up gets a question of its own.
  first.click("Save")
  for step in ["Edit 3", "Major", "Save"] { second.click(step) }
  first.click("Replace")
  expect second.texts(css("#remark-3 .badge")) == ["Major"]
  first.click("Replace")
  expect second.texts(css("#remark-3 .badge")) == ["Blocker"] and first.count(css(".composer")) == 0
}

test "deleting a remark ends its editing, and can be undone and redone" {
  tab = open_tab("/")
  expect tab.is_disabled("Undo")
  tab.click("Edit 3")
  tab.click("Delete 3")
  expect tab.texts(css("#phone .spot")) == ["1", "5"] and tab.count(css(".composer")) == 0
  tab.click("Undo")
  expect tab.texts(css("#phone .spot")) == ["1", "3", "5"]
  tab.click("Redo")
  expect tab.texts(css("#phone .spot")) == ["1", "5"]
}

test "Undo keeps 100 steps" {
  set_time_limit(120s)
  (presses, is_back) = each((99, true), (100, false))
  tab = open_tab("/")
  tab.click("Delete 5")
  for _ in 0..presses { tab.click("Resolve 1 for phone") }
  for _ in 0..100 { tab.click("Undo") }
  expect tab.is_visible(css("#remark-5")) == is_back and tab.is_disabled("Undo")
}

test "Undo can't erase another tab's work" {
  (first, second) = (open_tab("/"), open_tab("/"))
  first.click("Delete 3")
  second.click("Resolve 1 for phone")
  expect first.is_disabled("Undo")
}

test "Undo leaves alone a save that this tab missed, shows it, and says why" {
  tab = open_tab("/")
  tab.click("Resolve 1 for phone")
  reword_elsewhere(tab, 3, "Still floats")
  tab.click("Undo")
  saved = saved_review(tab).remarks
  expect saved[2].text == "Still floats" and saved[0].status.phone == :resolved
  expect tab.texts(css("#remark-3 .words")) == ["Still floats"]
  expect tab.is_visible("Pin 1, resolved on phone")
  expect tab.has_text(css(".toast"), "Another tab changed the review, so nothing was undone.")
  expect tab.is_disabled("Undo") and tab.is_disabled("Redo")
}

test "whatever follows a missed save, no run of Undo and Redo erases it" {
  set_time_limit(120s)
  tab = open_tab("/")
  for step in ["Resolve 1 for phone", "Resolve 1 for tablet", "Undo"] { tab.click(step) }
  reword_elsewhere(tab, 3, "Still floats")
  theirs = saved_review(tab)

  // These save nothing, save a change, save what's there already, and are refused.
  presses = each("Layers|Close", "Delete 5", "Edit 5|Save", "Edit 3|Major|Save|Keep writing|Cancel")
  for target in presses.split('|') { tab.click(target) }
  mine = saved_review(tab)

  for button in each("Undo Undo Undo Redo Redo", "Redo Undo Undo Undo Redo").words() {
    if tab.is_enabled(button) { tab.click(button) }
    expect [theirs, mine].has(saved_review(tab))
  }

  expect saved_review(tab) == mine and tab.texts(css("#remark-3 .words")) == ["Still floats"]
}

test "Undo and Redo still work while nothing can be saved" {
  tab = open_tab("/")
  tab.click("Resolve 1 for phone")
  tab.set_storage_full(true)
  for step in ["Resolve 1 for tablet", "Undo", "Undo"] { tab.click(step) }
  expect tab.count(css(".resolver [aria-pressed=true]")) == 0
  for step in ["Redo", "Redo"] { tab.click(step) }
  expect tab.texts(css(".resolver [aria-pressed=true]")) == ["Phone", "Tablet"]
}

// Showing the saved review would drop this tab's unsaved work, so it goes on warning instead.
test "Undo doesn't erase a missed save after one of this tab's own has failed" {
  tab = open_tab("/")
  tab.set_storage_full(true)
  tab.click("Resolve 1 for phone")
  tab.set_storage_full(false)
  reword_elsewhere(tab, 3, "Still floats")
  theirs = saved_review(tab)
  tab.click("Undo")
  expect saved_review(tab) == theirs and tab.has_text(css("[role=alert]"), "couldn't be saved")
}

test "a saved review that can't be read isn't replaced in silence" {
  tab = open_tab("/")
  store_text(tab, "damaged")
  tab.reload()
  expect tab.is_visible("The saved review couldn't be read, so this is the sample.")
  tab.click("Resolve 1 for phone")
  expect tab.stored(:unsent, "review.unread") == "damaged"
}

test "a review keeps its deletions and joins, whichever version of the page saved it" {
  set_time_limit(120s)
  var theirs = sample.first_review()
  wording = Wording {
    element: "Home/Hero",
    text: "Loud",
    severity: :minor,
    shows: everywhere(true),
  }

  theirs.add(Remark("theirs", "Bo", wording))
  var ours = sample_with([join_of("Quiet buttons", [1, 6])])
  ours.merge(theirs)
  ours.remove("theirs")

  is_older = each(true, false)
  tab = if is_older { open_after_older_version(json.encode(ours)) } else { open_tab("/") }
  if not is_older {
    tab.click("Share")
    expect add_file(tab, json.encode(theirs)) == "theirs.json added 1 remark."
    for step in ["Done", "Delete 12"] { tab.click(step) }
    go_to(tab, "Change list")
    join_rows(tab, ["1", "6"], "Quiet buttons")
  }

  for _ in 0..2 {
    go_to(tab, "Change list")
    expect tab.count(css(".remark-number")) == 11
    expect tab.texts(css(".joined :is(h4, .remark-number)")) == ["Quiet buttons", "1", "6"]
    tab.reload()
  }

  tab.click("Share")
  expect add_file(tab, json.encode(theirs))
    == "theirs.json has no new remarks. 1 remark was left out as deleted."
  tab.click("Save the review to a file")
  expect json.decode<Review>(tab.downloads()[0].text()) == ours
}

test "what an older version saved stands in until the first change, and is left as it was" {
  var older = sample.first_review()
  older.remove("sample-4")
  tab = open_after_older_version(json.encode(older))
  expect tab.stored_keys(:unsent) == [] and tab.is_disabled("Undo")
  click_element(tab, "desktop", "Home/Footer")
  tab.type("Remark", "Dull")
  tab.click("Pin remark")
  tab.reload()
  expect tab.texts(css(".remark .heading .remark-number")) == ["1", "3", "5", "12", "2"]
  expect tab.texts(css("#remark-12 .credit")) == ["Ada"]
  expect tab.stored(:local, "review") == json.encode(older)

  store_text(tab, "damaged")
  expect tab.is_visible("The saved review couldn't be read, so this is an older copy.")
}

test "the oldest version's review opens, and the sample's remark that it lacks counts as deleted" {
  kept = sample.first_review().remarks.filter(remark => remark.number != 4)
  tab = open_after_older_version(`{"last_number": 11, "remarks": ` + json.encode(kept) + "}")
  expect tab.texts(css(".remark .heading .remark-number")) == ["1", "3", "5", "2"]
  tab.click("Share")
  expect add_file(tab, json.encode(sample.first_review()))
    == "theirs.json has no new remarks. 1 remark was left out as deleted."
  for step in ["Take theirs for Navigation", "Done"] { tab.click(step) }
  expect tab.texts(css("#remark-12 strong")) == ["Navigation"]
}

test "an older version's review that can't be read is kept, and is mentioned until there's another" {
  tab = open_after_older_version("damaged")
  expect tab.texts(css(".toast")).size == 1
  expect tab.is_visible("The saved review couldn't be read, so this is the sample.")
  tab.click("Resolve 1 for phone")
  tab.reload()
  expect tab.texts(css(".toast")) == [] and tab.stored(:local, "review") == "damaged"
}

// Until shared files were checked, one could bring in a remark like this.
test "a saved remark with no device is kept, isn't called resolved, and can be mended" {
  tab = open_tab("/")
  saved = `{"last_number": 1, "remarks": [{"id": "a", "number": 1, "element": "Home/Hero", `
    + `"author": "Bo", "text": "Loud", "severity": "major", `
    + `"status": {"phone": "unaffected", "tablet": "unaffected", "desktop": "unaffected"}}]}`
  store_text(tab, saved)
  tab.reload()
  expect tab.texts(css(".resolver > span, .done")) == ["No device is ticked"]

  go_to(tab, "Change list")
  for step in ["Include resolved", "Download"] { tab.click(step) }
  expect tab.downloads()[0].text().contains("- [ ] **Major:** Loud")

  go_to(tab, "Home")
  for step in ["Edit 1", "Shows on phone", "Save", "Resolve 1 for phone"] { tab.click(step) }
  expect tab.texts(css(".resolver > span, .done")) == ["1", "Resolved"]
  go_to(tab, "Change list")
  tab.click("Download")
  expect tab.downloads()[1].text().contains("- [x] **Major:** Loud")
}

test "a remark that can't be saved stays on the page, with a warning" {
  tab = open_tab("/")
  tab.set_storage_full(true)
  tab.click("Edit 1")
  tab.type("Remark", "Darker, please")
  tab.click("Save")
  expect tab.texts(css("#remark-1 .words")) == ["Darker, please"]
  expect tab.has_text(css("[role=alert]"), "couldn't be saved")
}

test "the browser stops asking before a reload once a later save has worked" {
  tab = open_tab("/")
  tab.set_storage_full(true)
  tab.click("Resolve 1 for phone")
  tab.set_storage_full(false)
  tab.click("Resolve 1 for tablet")
  tab.reload()
  expect tab.browser_messages() == [] and tab.is_visible("Pin 1, resolved on phone")
}

test "Add the sample remarks brings back just the missing ones, and is no step if there are none" {
  tab = open_tab("/")
  for step in ["Delete 4", "Edit 1"] { tab.click(step) }
  tab.type("Remark", "Darker")
  tab.click("Save")
  for message in ["Added 1 remark from the sample.", "Added 0 remarks from the sample."] {
    for step in ["More", "Add the sample remarks"] { tab.click(step) }
    expect tab.is_visible(message)
    expect tab.texts(css("#remark-1 .words, #remark-12 strong")) == ["Darker", "Navigation"]
  }

  tab.click("Undo")
  expect tab.texts(css("#remark-1 .words, #remark-12 strong")) == ["Darker"]
}
