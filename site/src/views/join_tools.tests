import test_tabs { css, open_tab }
import ../helpers {
  click_element, go_to, join_of, join_rows, open_list, open_with, outline, pin_remark, sample_with,
  saved_review, store_review, summary,
}
import ../mockups/sample

with test_tabs

test "two rows are joined under a title, count once, and are saved as one step of Undo" {
  set_time_limit(120s)
  title = "Make the quiet button stand out"
  before = sample.first_review().remarks
  tab = open_list()
  for step in ["Choose 6", "Choose 1", "Join"] { tab.click(step) }
  expect tab.value("Title") == before[0].text
  tab.type("Title", " {title} ")
  tab.click("Save")
  expect saved_review(tab).remarks == before and saved_review(tab).joins == [join_of(title, [1, 6])]
  expect summary(tab) == "10 open changes to 8 components"
  expect tab.texts(css(".tally dd")) == ["2", "3", "2", "3"]
  expect outline(tab).starts_with("Button 11 {title} 1 6 Field")
  expect tab.texts(css("#joined-1 .badge")) == ["Major"] and tab.count(css(":checked")) == 0
  expect tab.texts(css(".top-bar .count")) == ["5", "3", "2", "1", "10"]

  tab.click("Download")
  checklist = tab.downloads()[0].text()
  expect checklist.lines().count(line => line.contains("[ ]")) == 10
  expect checklist.contains(before[0].text) and checklist.contains(before[5].text)

  tab.click("Undo")
  expect summary(tab) == "11 open changes to 8 components"
  tab.click("Redo")
  tab.reload()
  for (screen, card) in [("Home", 1), ("Search", 6)] {
    go_to(tab, screen)
    expect tab.texts(css("#remark-{card} .joined-as")) == ["Joined as {title}"]
    expect tab.count(css(".joined-as")) == 1
  }

  go_to(tab, "Change list")
  expect summary(tab) == "10 open changes to 8 components"
}

test "one row can't be joined, nor can rows of two components, and a title can't be blank" {
  set_time_limit(120s)
  tab = open_list(joins: [join_of("Card", [5, 7])])
  tab.click("Choose Card")
  expect tab.is_disabled("Join")
  tab.click("Clear")
  store_review(tab, sample.first_review())
  for step in ["Choose 1", "Choose 5"] { tab.click(step) }
  tab.press_in("Choose 5", "enter")
  expect tab.is_disabled("Join") and tab.count(css("dialog")) == 0
  expect tab.texts(css("#join-status")) == ["Only rows of one component can be joined."]

  for step in ["Choose 5", "Choose 6", "Join"] { tab.click(step) }
  tab.type("Title", "   ")
  tab.press("enter")
  expect tab.is_disabled("Save") and tab.is_visible("A change needs a title.")
  tab.click("Cancel")
  expect saved_review(tab).joins == [] and tab.is_enabled("Join")
}

test "what's no longer in the mockups can't be chosen" {
  tab = open_with(["Home/Old banner", "Home/Old logo", "Home/Footer"])
  go_to(tab, "Change list")
  expect tab.count(css(".chooser")) == 1 and tab.is_visible("Choose 3")
}

test "a joined row brings its title, and the remarks that the filter hides" {
  set_time_limit(120s)
  tab = open_list()
  join_rows(tab, ["1", "6"], "Quiet")
  pin_remark(tab, "Cabin/Details/Booking card/Reserve button", severity: :blocker)
  go_to(tab, "Change list")

  // Remark 11 is ticked, but then hidden.
  for step in ["Choose 11", "Desktop", "Choose 12", "Choose Quiet", "Join"] { tab.click(step) }
  expect tab.value("Title") == "Quiet" and outline(tab).starts_with("Button 12 Quiet 1 Cabin card")
  for step in ["Save", "All widths"] { tab.click(step) }
  expect outline(tab).starts_with("Button Quiet 1 6 12 11 Field")
}

test "rows are joined from the keyboard, and the focus goes to the joined row" {
  tab = open_list()
  for row in ["Choose 1", "Choose 11"] { tab.press_in(row, "space") }
  tab.press("enter")
  expect tab.is_focused("Title") and tab.value("Title").starts_with("We ask people to pay")
  tab.press("enter")
  expect tab.is_focused(css("#joined-1"))
    and tab.texts(css(".joined .remark-number")) == ["1", "11"]
}

test "a title is edited in one step of Undo, or in none if it's the same" {
  set_time_limit(120s)
  joins = [join_of("Quiet", [1, 6]), join_of("Card", [5, 7])]
  tab = open_list(joins: joins)
  for step in ["Edit the title Quiet", "Save"] { tab.click(step) }
  expect tab.is_disabled("Undo")
  tab.click("Edit the title Quiet")
  tab.type("Title", "Loud")
  tab.press("enter")
  expect tab.texts(css("h4")) == ["Loud", "Card"] and tab.is_focused("Edit the title Loud")
  tab.click("Undo")
  expect saved_review(tab) == sample_with(joins)
}

test "the browser asks before a reload, but only if a title has been typed" {
  tab = open_list()
  for step in ["Choose 1", "Choose 6", "Join"] { tab.click(step) }
  tab.reload()
  expect tab.browser_messages() == []
  go_to(tab, "Change list")
  for step in ["Choose 1", "Choose 6", "Join"] { tab.click(step) }
  tab.type("Title", "Quiet")
  tab.reload()
  expect tab.browser_messages() == ["Leave site?"]
  go_to(tab, "Change list")
  expect summary(tab) == "11 open changes to 8 components"
}

test "a title isn't saved over what another tab has done to its remarks meanwhile" {
  set_time_limit(120s)
  tab = open_list(joins: [join_of("Quiet", [1, 6])])
  tab.click("Edit the title Quiet")
  tab.type("Title", "Loud")
  theirs = sample_with(each([], [join_of("Quiet", [1, 6, 11])], [join_of("Soft", [1, 6])]))
  store_review(tab, theirs, is_heard: each(true, false))
  tab.click("Save")
  expect saved_review(tab) == theirs and tab.texts(css("h4")) == theirs.joins.map(it => it.title)
  expect tab.has_text(css(".toast"), "Another tab changed those remarks, so that wasn't saved.")
}

test "a remark that another tab deletes while the title is written isn't joined" {
  set_time_limit(120s)
  (tab, other) = (open_list(), open_tab("/"))
  for step in ["Choose 1", "Choose 6", "Join"] { tab.click(step) }
  other.click("Delete 1")
  tab.click("Save")
  expect saved_review(tab).joins == [] and tab.has_text(css(".toast"), "Another tab changed")
}

test "a remark leaves when it's separated or deleted, and the last one is a plain row again" {
  set_time_limit(120s)
  tab = open_list()
  join_rows(tab, ["11", "1", "6"], "Quiet")
  tab.press_in("Separate 11", "enter")
  expect outline(tab).starts_with("Button 11 Quiet 1 6 Field") and tab.is_focused(css("#change-11"))
  go_to(tab, "Search")
  tab.click("Delete 6")
  go_to(tab, "Change list")
  expect outline(tab).starts_with("Button 11 1 Field")
  expect summary(tab) == "10 open changes to 8 components"
  tab.click("Undo")
  expect outline(tab).starts_with("Button 11 Quiet 1 6 Field")
  tab.press_in("Separate 1", "enter")
  expect saved_review(tab) == sample.first_review() and tab.is_focused(css("#change-1"))
}

test "a remark that's moved stays joined within its component, and leaves for another" {
  set_time_limit(120s)
  tab = open_list(joins: [join_of("Quiet", [1, 6])])
  for (from, to, element, listed) in [
    (
      "Search",
      "Checkout",
      "Checkout/Order/Form/Pay now button",
      "Button 11 Quiet 1 6 Field 2 Cabin",
    ),
    ("Checkout", "Home", "Home/Hero/Search bar/Guests field", "Button 11 1 Field 2 6 Cabin"),
  ] {
    go_to(tab, from)
    tab.click("Edit 6")
    go_to(tab, to)
    click_element(tab, "desktop", element)
    tab.click("Save")
    go_to(tab, "Change list")
    expect saved_review(tab).remarks[5].element == element and outline(tab).starts_with(listed)
  }

  expect summary(tab) == "11 open changes to 8 components"
  tab.click("Undo")
  expect outline(tab).starts_with("Button 11 Quiet 1 6 Field 2 Cabin")
}
