import test_tabs { css, open_tab }

with test_tabs

test "editing a remark keeps its number, its author and what was resolved" {
  tab = open_tab("/")
  tab.click("Edit 3")
  expect tab.value("Remark").starts_with("The button floats")
  tab.click("Resolve 3 for tablet")
  tab.type("Remark", "Still floats")
  tab.click("Shows on phone")
  tab.click("Shows on desktop")
  tab.click("Save")
  expect tab.texts(css("#remark-3 :is(.words, .credit)")) == ["Still floats", "June Okafor"]
  expect tab.is_visible("Pin 3, open on phone") and tab.is_visible("Pin 3, resolved on tablet")
  expect tab.is_visible("Pin 3, not a problem on desktop")
}

test "editing another remark asks before it drops changed words" {
  tab = open_tab("/")
  tab.click("Edit 1")
  tab.click("Edit 3")
  tab.type("Remark", "Still floats")
  tab.click("Edit 5")
  tab.click("Keep writing")
  expect tab.value("Remark") == "Still floats"
  tab.click("Edit 5")
  tab.click("Discard")
  expect tab.value("Remark").starts_with("Is $180")
}

test "an edit isn't lost when another tab has deleted its remark" {
  (first, second) = (open_tab("/"), open_tab("/"))
  first.click("Edit 3")
  first.type("Remark", "Still floats")
  second.click("Delete 3")
  first.click("Save")
  expect second.texts(css("#remark-12 :is(.words, .credit)")) == ["Still floats", "June Okafor"]
}

test "an edit doesn't erase the words that another tab has saved since it began" {
  (first, second) = (open_tab("/"), open_tab("/"))
  first.click("Edit 3")
  second.click("Edit 3")
  second.type("Remark", "Still floats")
  second.click("Save")
  for step in ["Blocker", "Save"] { first.click(step) }
  expect second.texts(css("#remark-3 .words")) == ["Still floats"]
  expect first.is_visible(
    "It now says “Still floats” (Minor, for tablet and desktop, on Home › Hero › Search bar)"
  )
  first.click("Keep writing")
  expect first.is_checked("Blocker") and second.texts(css("#remark-3 .words")) == ["Still floats"]

  // A change that comes while the question is up gets a question of its own.
  first.click("Save")
  for step in ["Edit 3", "Major", "Save"] { second.click(step) }
  first.click("Replace")
  expect second.texts(css("#remark-3 .badge")) == ["Major"]
  first.click("Replace")
  expect second.texts(css("#remark-3 .badge")) == ["Blocker"] and first.count(css(".composer")) == 0
}

test "deleting a remark ends its editing, and can be undone and redone" {
  tab = open_tab("/")
  expect tab.is_disabled("Undo")
  tab.click("Edit 3")
  tab.click("Delete 3")
  expect tab.texts(css("#phone .spot")) == ["1", "5"] and tab.count(css(".composer")) == 0
  tab.click("Undo")
  expect tab.texts(css("#phone .spot")) == ["1", "3", "5"]
  tab.click("Redo")
  expect tab.texts(css("#phone .spot")) == ["1", "5"]
}

test "Add the sample remarks brings back just the missing ones, and is no step if there are none" {
  tab = open_tab("/")
  for step in ["Delete 4", "Edit 1"] { tab.click(step) }
  tab.type("Remark", "Darker")
  tab.click("Save")
  for message in ["Added 1 remark from the sample.", "Added 0 remarks from the sample."] {
    for step in ["More", "Add the sample remarks"] { tab.click(step) }
    expect tab.is_visible(message)
    expect tab.texts(css("#remark-1 .words, #remark-12 strong")) == ["Darker", "Navigation"]
  }

  tab.click("Undo")
  expect tab.texts(css("#remark-1 .words, #remark-12 strong")) == ["Darker"]
}
