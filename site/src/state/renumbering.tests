import json
import test_tabs { BrowserTab, css, open_tab }
import ../helpers {
  add_file, file_from, go_to, join_of, join_rows, open_list, open_sample, pin_remark,
  reword_elsewhere, saved_review,
}
import ../mockups/sample

with test_tabs

const sample_numbers = "11 1 6 2 5 7 8 3 9 4 10"
const in_order = "1 2 3 4 5 6 7 8 9 10 11"

fn numbers(tab: BrowserTab) -> Text { tab.texts(css(".changes-page .remark-number")).join(" ") }

// The numbers and elements in a part of the page.
fn named(tab: BrowserTab, part: Str) -> Text {
  tab.texts(css("{part} .heading :is(h4, .remark-number, strong)")).join(" ")
}

// Returns the newest message, without its Dismiss button.
fn press_renumber(tab: BrowserTab) -> Text {
  go_to(tab, "Change list")
  tab.click("Renumber")
  tab.texts(css(".toast"))[0].replace(" ×", "")
}

test "Renumber numbers the list from the top, wherever a number shows, and that's saved" {
  set_time_limit(120s)
  tab = open_list()
  expect numbers(tab) == sample_numbers
  words = tab.texts(css(".words"))
  expect press_renumber(tab) == "9 remarks got a new number."
  for _ in 0..2 {
    go_to(tab, "Change list")
    expect numbers(tab) == in_order and tab.texts(css(".words")) == words
    tab.click("Download")
    markdown = tab.downloads().last()?.text() else ""
    expect markdown.contains("Pin 1, by June Okafor, on Checkout › Order › Form › Pay now button")
    go_to(tab, "Home")
    expect named(tab, "#pinned") == "2 See all button 5 Price 8 Search bar"
    expect named(tab, "#hidden") == "4 Guests field 10 Navigation"
    expect tab.texts(css("#desktop .spot")) == ["2", "4", "5", "8", "10"]
    tab.reload()
  }
}

test "paper has the new numbers, and neither the button nor its message" {
  tab = open_list()
  _ = press_renumber(tab)
  expect tab.is_visible("Renumber") and tab.is_visible("9 remarks got a new number.")
  tab.set_printing(true)
  expect numbers(tab) == in_order and not tab.is_visible("Renumber")
  expect not tab.is_visible("9 remarks got a new number.")
}

test "Renumber is one step of Undo, and a second press adds none" {
  tab = open_list()
  _ = press_renumber(tab)
  expect press_renumber(tab) == "The remarks are in order already."
  tab.click("Undo")
  expect numbers(tab) == sample_numbers and tab.is_disabled("Undo")
  expect saved_review(tab) == sample.first_review()
  tab.click("Redo")
  expect numbers(tab) == in_order
}

test "Renumber closes the gaps, and a new remark gets the next number and changes no other" {
  set_time_limit(120s)
  tab = open_sample()
  tab.click("Delete 3")
  go_to(tab, "Search")
  tab.click("Delete 7")
  expect press_renumber(tab) == "8 remarks got a new number."
  expect numbers(tab) == "1 2 3 4 5 6 7 8 9"
  expect named(tab, ":is(#change-6, #change-9)") == "6 Step-free chip 9 Rating"
  before = saved_review(tab).remarks
  pin_remark(tab, "Home/Footer", severity: :blocker)
  go_to(tab, "Change list")
  expect numbers(tab) == "1 2 3 4 10 5 6 7 8 9" and saved_review(tab).remarks[..9] == before
}

test "with the highest deleted, Renumber frees its number and adds no step" {
  set_time_limit(120s)
  tab = open_sample()
  _ = press_renumber(tab)
  go_to(tab, "Cabin")
  tab.click("Delete 11")
  expect press_renumber(tab) == "The remarks are in order already."
  pin_remark(tab, "Home/Footer")
  expect saved_review(tab).remarks.last()?.number == 11
  for step in ["Undo", "Undo"] { tab.click(step) }
  go_to(tab, "Change list")
  expect numbers(tab) == in_order and named(tab, "#change-11") == "11 Rating"
}

test "each remark in a joined row gets its own number, in its turn" {
  tab = open_list()
  join_rows(tab, ["6", "11"], "Wider")
  _ = press_renumber(tab)
  expect named(tab, "section:first-of-type > ul > :first-child")
    == "Wider 1 Show more button 2 Pay now button"
  expect named(tab, "section:first-of-type > ul > :nth-child(2)") == "3 See all button"
}

test "a teammate's file is matched to the renumbered remarks, and its new one comes next" {
  set_time_limit(120s)
  teammate = open_tab("/", browser: "teammate")
  teammate.resize(1440, 900)
  go_to(teammate, "Checkout")
  teammate.click("Edit 11")
  teammate.type("Remark", "Show the total")
  teammate.click("Save")
  pin_remark(teammate, "Home/Footer", words: "Too faint")

  tab = open_tab("/")
  _ = press_renumber(tab)
  tab.click("Share")
  expect add_file(tab, file_from(teammate)) == "theirs.json added 1 remark. 1 remark differs."
  expect tab.texts(css(".comparison :is(h4, .remark-number, strong)"))
    == ["Edited", "1", "Pay now button"]
  for step in ["Take theirs for 1", "Done"] { tab.click(step) }
  expect named(tab, "#change-1") == "1 Pay now button"
  expect tab.texts(css(":is(#change-1, #change-12) .words")) == ["Show the total", "Too faint"]
}

test "an edit that was begun before Renumber is saved to its own remark, with no question" {
  tab = open_tab("/")
  tab.click("Edit 2")
  tab.type("Remark", "Keep it on phones")
  _ = press_renumber(tab)
  go_to(tab, "Home")
  tab.click("Save")
  expect tab.count(css("dialog, .composer")) == 0
  expect named(tab, ":is(#remark-2, #remark-4)") == "2 See all button 4 Guests field"
  expect tab.texts(css(":is(#remark-2, #remark-4) .words"))
    == [sample.first_review().remarks[0].text, "Keep it on phones"]
}

test "Renumber is disabled in an empty review" {
  tab = open_list()
  expect tab.is_enabled("Renumber")
  for step in ["More", "Start an empty review", "Delete them all"] { tab.click(step) }
  expect tab.is_disabled("Renumber")
}

test "Renumber goes by the filter, and is disabled while that leaves nothing" {
  set_time_limit(120s)
  tab = open_list()
  tab.click("Desktop")
  expect press_renumber(tab) == "9 remarks got a new number." and numbers(tab) == "1 2 3 4 5 6"
  tab.click("All widths")
  expect numbers(tab) == "11 1 9 7 2 3 10 4 5 8 6"
  tab.click("Desktop")
  for number in 1..=6 { tab.click("Resolve {number} for desktop") }
  expect tab.is_disabled("Renumber")
  tab.click("Include resolved")
  expect tab.is_enabled("Renumber")
}

test "Renumber keeps a change that this tab missed, and so does its Undo" {
  tab = open_list()
  reword_elsewhere(tab, 3, "Still floats")
  theirs = saved_review(tab)
  expect press_renumber(tab) == "9 remarks got a new number." and numbers(tab) == in_order
  expect tab.texts(css("#change-8 .words")) == ["Still floats"]
  tab.click("Undo")
  expect saved_review(tab) == theirs
}

test "a second tab shows the new numbers, and its ticks stay with their remarks" {
  (first, second) = (open_list(), open_tab("/"))
  first.click("Choose 6")
  _ = press_renumber(second)
  expect numbers(first) == in_order
  expect first.is_checked("Choose 3") and not first.is_checked("Choose 6")
}

test "when Undo changes the numbers, the focus stays with its row, and then goes on to the next" {
  tab = open_list()
  for step in ["Renumber", "Desktop"] { tab.click(step) }
  tab.press_in("Resolve 2 for desktop", "ctrl+z")
  expect tab.is_focused("Resolve 1 for desktop")
  tab.press("enter")
  expect tab.is_focused(css("#change-5"))
}

test "when Undo changes the numbers, the focus stays with its joined row" {
  tab = open_list(joins: [join_of("Quiet", [1, 6])])
  for step in ["Renumber", "Desktop"] { tab.click(step) }
  tab.press_in("Resolve Quiet for desktop", "ctrl+z")
  expect tab.is_focused("Resolve Quiet for desktop")
  tab.press("enter")
  expect tab.is_focused(css("#change-5"))
}

test "when Undo changes the numbers, the focus stays with its card, and then goes on to the next" {
  tab = open_list()
  tab.click("Renumber")
  go_to(tab, "Home")
  tab.press_in("Delete 2", "ctrl+z")
  expect tab.is_focused("Delete 1")
  tab.press("enter")
  expect tab.is_focused(css("#remark-3"))
}

test "when another tab renumbers, the focus stays with its row in Share, and then goes on" {
  var theirs = sample.first_review()
  for id in ["sample-1", "sample-2", "sample-11"] { theirs.set_resolved(id, :phone, true) }
  (first, second) = (open_tab("/"), open_tab("/"))
  first.click("Share")
  _ = add_file(first, json.encode(theirs))
  first.focus("Take theirs for 1 on phone")
  _ = press_renumber(second)
  expect first.is_focused("Take theirs for 2 on phone")
  first.press("enter")
  expect first.is_focused(css("#file-0-phone-4"))
}
