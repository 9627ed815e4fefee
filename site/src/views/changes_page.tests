import test_tabs { BrowserTab, css, wait }
import ../helpers {
  attached, click_element, go_to, is_near, join_of, open_list, open_with, outline, sample_with,
  saved_review, store_review, store_text,
}

with test_tabs

test "remarks from every screen are gathered by component, with the worst first" {
  tab = open_list()
  expect outline(tab)
    == "Button 11 1 6 Field 2 Cabin card 5 7 Filter chip 8 Home page 3 "
      + "Price summary 9 Header 4 Rating 10"
  expect tab.texts(css(".source"))[..3]
    == ["Checkout · June Okafor", "Home · Priya Nair", "Search · Priya Nair"]
  expect tab.texts(css(".used-on"))[1] == "Used on Home, Cabin, Checkout"
  expect tab.texts(css("#summary")) == ["11 open changes to 8 components"]
  expect tab.texts(css(".tally dd")) == ["2", "3", "3", "3"]
}

test "a change resolved for phones leaves their list, and stays on the others" {
  tab = open_list()
  tab.click("Resolve 11 for phone")
  tab.click("Phone")
  expect outline(tab) == "Field 2 Button 1 6 Cabin card 5 7 Filter chip 8 Price summary 9 Rating 10"
  expect tab.texts(css("#summary")) == ["8 open changes to 6 components, on phone"]
  expect tab.texts(css(".tally dd")) == ["1", "3", "2", "2"]
  tab.click("Tablet")
  expect outline(tab).starts_with("Button 11 1 6 Cabin card")
}

test "a change that's resolved everywhere is listed only on request" {
  tab = open_list()
  tab.click("Resolve 2 for phone")
  expect tab.count(css("#change-2")) == 0 and tab.texts(css(".top-bar .count")).last() == "10"
  tab.click("Include resolved")
  expect tab.texts(css("#change-2 .resolver > span")) == ["Resolved"]
  expect tab.texts(css("#summary")) == ["11 open or resolved changes to 8 components"]
}

test "a device's list can include what's resolved there, but never what doesn't show there" {
  tab = open_list()
  for step in ["Resolve 1 for desktop", "Resolve 2 for phone", "Desktop"] { tab.click(step) }
  still_open = "Cabin card 5 7 Home page 3 Price summary 9 Rating 10"
  expect outline(tab) == still_open
  tab.click("Include resolved")
  expect outline(tab) == "Button 1 {still_open}"
}

test "a picture frames its element" {
  tab = open_list()
  mark = tab.bounding_box(css("#change-2 .subject"))
  field = tab.bounding_box(css("#change-2 [data-element$='Guests field'] .entry"))
  picture = tab.bounding_box(css("#change-2 .picture"))
  expect is_near(mark.x, field.x) and is_near(mark.y + mark.height, field.y + field.height)
  expect picture.x < mark.x and mark.x + mark.width < picture.x + picture.width
  expect picture.y < mark.y and mark.y + mark.height < picture.y + picture.height
}

test "a picture says so if it's from another device, on paper too" {
  tab = open_list()
  on_phone = "Hidden on phone. This picture is from desktop."
  on_tablet = "Hidden on tablet. This picture is from desktop."
  for is_printing in [true, false] {
    tab.set_printing(is_printing)
    expect tab.texts(css(":is(#change-2, #change-4) .picture .note")) == [on_phone, on_tablet]
    expect tab.count(css(".note")) == 3 and tab.count(css("#change-8 .note")) == 1
  }
}

test "a picture's note follows the filter" {
  tab = open_with(["Home/Header/Menu icon"])
  go_to(tab, "Change list")
  expect tab.texts(css(".note")) == []
  tab.click("Desktop")
  expect tab.texts(css(".note")) == ["Hidden on desktop. This picture is from tablet."]
}

test "a picture leads to its pin, at a width where the remark is still open" {
  tab = open_list()
  tab.click("Resolve 6 for phone")
  tab.click("Show 6 in its mockup")
  wait(1s)
  expect tab.name_of(css(".canvas")) == "Search on a tablet"
  expect tab.texts(css(".followed strong")) == ["Show more button"]
  expect tab.bounding_box("Pin 6, open on tablet").overlaps(tab.bounding_box(css("#stage")))
}

test "the checklist that's copied or downloaded is the list that's shown" {
  tab = open_list()
  tab.click("Resolve 11 for phone")
  tab.click("Tablet")
  tab.click("Copy as Markdown")
  tab.click("Download")
  checklist = tab.downloads()[0].text()
  expect tab.copied() == checklist
  expect checklist.lines().count(line => line.starts_with("- [ ]")) == 9
  expect checklist.lines()[2..10] == [
    "9 open changes to 6 components, on tablet",
    "",
    "## Button",
    "",
    "- [ ] **Blocker:** We ask people to pay before they've seen the total. Put the amount on the button.",
    "  - Pin 11, by June Okafor, on Checkout › Order › Form › Pay now button",
    "  - Open on tablet",
    "  - Resolved on phone",
  ]

  tab.click("Phone")
  tab.click("Include resolved")
  tab.click("Download")
  expect tab.downloads()[1].text().contains("- [x] **Blocker:** We ask")
}

test "when a row is resolved by keyboard, the focus goes to the next, where Enter does nothing" {
  tab = open_list()
  tab.press_in("Resolve 8 for phone", "enter")
  expect tab.is_focused(css("#change-3"))
  tab.press("enter")
  expect tab.count(css(".resolver [aria-pressed=true]")) == 0 and tab.count(css("li")) == 10
}

test "a click doesn't scroll the list to the next row, when that has moved far down" {
  tab = open_list()
  tab.resize(1280, 500)
  for device in ["phone", "tablet", "desktop"] { tab.click("Resolve 5 for {device}") }
  expect tab.bounding_box(css("#change-7")).y > 500.0
}

test "the printed list says where a remark is open" {
  tab = open_list()
  tab.set_printing(true)
  expect tab.texts(css("#change-8 .about"))[0].ends_with("do without. Open on phone")
}

test "the printed list has no button's words, and calls no resolved device open" {
  tab = open_list()
  for step in ["Include resolved", "Resolve 1 for tablet", "Resolve 2 for phone"] {
    tab.click(step)
  }

  standings = css(":is(#change-1, #change-2, #change-5) .standing")
  expect tab.texts(standings) == []
  tab.set_printing(true)
  expect tab.texts(css("button:not(.picture)")) == []
  expect tab.texts(standings) == [
    "Open on phone and desktop, resolved on tablet",
    "Resolved on phone",
    "Open on phone, tablet and desktop",
  ]
}

const old_price = "Home/Featured/Cabins/Heron House card/Prices/Weekend/Discount"

test "a remark whose element has left the mockups can be moved to another" {
  tab = open_with([old_price])
  go_to(tab, "Change list")
  tab.click("Edit 1")
  expect attached(tab) == "No longer in the mockups" and tab.is_focused("Remark")
  click_element(tab, "desktop", "Home/Featured/Cabins/Heron House card/Price")
  tab.click("Save")
  go_to(tab, "Change list")
  expect outline(tab) == "Cabin card 1"
}

test "on a phone, any remark fits its list and can be reworded and deleted, whatever it's about" {
  set_time_limit(120s)
  element = each("Home", "Home/Header/Navigation", old_price, "Account/Header", "")
  tab = open_with([element])
  tab.resize(390, 800)
  if not tab.is_visible("Edit 1") { go_to(tab, "Change list") }
  tab.click("Edit 1")
  tab.type("Remark", "Reworded")
  tab.click("Save")
  expect tab.texts(css(".words")) == ["Reworded"]
  expect not tab.overflows_horizontally(css("html, #side-panel, .changes-page"))
  tab.click("Delete 1")
  go_to(tab, "Change list")
  expect tab.has_text(css(".empty"), "There are no remarks yet.")
}

test "a joined row shows what the filter admits, and is as severe as the worst of that" {
  set_time_limit(120s)
  tab = open_list(joins: [join_of("Quiet", [11, 1, 6])])
  badge = css("#joined-1 .badge")
  expect tab.texts(css("#summary")) == ["9 open changes to 8 components"]
  expect outline(tab).starts_with("Button Quiet 1 6 11 Field") and tab.texts(badge) == ["Blocker"]
  expect tab.texts(css(".joined .source"))
    == ["Home · Priya Nair", "Search · Priya Nair", "Checkout · June Okafor"]
  expect tab.count(css(".joined .thumbnail")) == 3 and tab.count(css(".left-out")) == 0
  expect tab.texts(css(".tally dd")) == ["2", "2", "2", "3"]

  tab.click("Desktop")
  expect outline(tab).starts_with("Button Quiet 1 Cabin card") and tab.texts(badge) == ["Major"]
  expect tab.texts(css(".left-out")) == ["The filter leaves out 2 remarks."]
  expect tab.texts(css("#summary")) == ["6 open changes to 5 components, on desktop"]
  expect tab.texts(css(".top-bar .count")) == ["5", "3", "2", "1", "9"]

  for step in ["All widths", "Resolve 11 for phone", "Resolve 11 for tablet"] { tab.click(step) }
  expect outline(tab).starts_with("Field 2 Button Quiet 1 6 Cabin card")
  expect tab.texts(badge) == ["Major"]

  for step in ["Include resolved", "Download"] { tab.click(step) }
  expect outline(tab).starts_with("Button Quiet 1 6 11 Field") and tab.texts(badge) == ["Blocker"]
  expect tab.downloads()[0].text().lines()[6] == "- [ ] **Blocker:** Quiet"
}

test "in Markdown a joined change has one checkbox, which goes by the remarks that are shown" {
  tab = open_list(joins: [join_of("Be *bold*", [1, 6])])
  for step in ["Resolve 1 for desktop", "Include resolved", "Desktop", "Download"] {
    tab.click(step)
  }

  expect tab.downloads()[0].text().lines()[4..13] == [
    "## Button",
    "",
    `- [x] **Major:** Be \*bold\*`,
    "  - **Major:** Sand on sand reads as disabled. The quiet button needs a darker label.",
    "    - Pin 1, by Priya Nair, on Home › Featured › Heading row › See all button",
    "    - Open on phone and tablet",
    "    - Resolved on desktop",
    "  - The filter leaves out 1 remark.",
    "",
  ]

  for step in ["Phone", "Resolve 1 for phone", "Download", "Resolve 6 for phone", "Download"] {
    tab.click(step)
  }

  expect tab.downloads()[1].text().contains("- [ ] **Major:** Be")
  expect tab.downloads()[2].text().contains("- [x] **Major:** Be")
}

test "a joined row is printed as it's shown" {
  tab = open_list(joins: [join_of("Quiet", [1, 6])])
  tab.click("Desktop")
  tab.set_printing(true)
  expect tab.texts(css(".joined")) == [
    "Quiet Major See all 1 See all button Home · Priya Nair Major "
      + "Sand on sand reads as disabled. The quiet button needs a darker label. "
      + "Open on phone, tablet and desktop The filter leaves out 1 remark.",
  ]
}

test "a saved join loses a remark whose element has left the mockups" {
  tab = open_list(joins: [join_of("Quiet", [1, 6, 11])])
  saved = tab.stored(:unsent, "review") else ""
  store_text(tab, saved.replace("See all button", "Old button"))
  expect tab.texts(css(".joined .remark-number")) == ["6", "11"]
  expect outline(tab).contains("No longer in the mockups 1")
}

// Of remarks 1, 6 and 11.
fn standings(tab: BrowserTab) -> List<Text> {
  [0, 5, 10].map(position => saved_review(tab).remarks[position].standing())
}

test "a joined row resolves all its remarks on a device if any is open, and else reopens them" {
  set_time_limit(120s)
  tab = open_list(joins: [join_of("Quiet", [1, 6])])
  (everywhere, small) = ("Open on phone, tablet and desktop", "Open on phone and tablet")
  tab.click("Resolve 6 for tablet")
  expect standings(tab) == [everywhere, "Open on phone, resolved on tablet", small]
  tab.click("Resolve Quiet for tablet")
  expect standings(tab)
    == ["Open on phone and desktop, resolved on tablet", "Open on phone, resolved on tablet", small]
  expect tab.texts(css("#joined-1 [aria-pressed=true]")) == ["Tablet"]
  tab.click("Resolve Quiet for tablet")
  expect standings(tab) == [everywhere, small, small]
  tab.click("Resolve Quiet for desktop")
  expect standings(tab) == ["{small}, resolved on desktop", small, small]
}

test "a joined row's buttons cover the remarks that it leaves out, in one step of Undo" {
  set_time_limit(120s)
  tab = open_list(joins: [join_of("Quiet", [1, 6]), join_of("Card", [5, 7])])
  for step in ["Resolve 1 for phone", "Phone"] { tab.click(step) }
  expect tab.texts(css("#joined-1 .resolver button")) == ["Phone", "Tablet", "Desktop"]
  before = saved_review(tab)
  tab.click("Resolve Quiet for tablet")
  expect standings(tab)[..2]
    == ["Open on desktop, resolved on phone and tablet", "Open on phone, resolved on tablet"]
  tab.click("Undo")
  expect saved_review(tab) == before
}

test "a joined row has no button for a device that none of its remarks ticks" {
  tab = open_list(joins: [join_of("Wide", [6, 11])])
  expect tab.texts(css("#joined-6 .resolver button")) == ["Phone", "Tablet"]
}

test "the focus goes on from a joined row's remark, and from the row, when they're resolved" {
  tab = open_list(joins: [join_of("Quiet", [1, 6, 11])])
  tab.click("Tablet")
  tab.press_in("Resolve 1 for tablet", "enter")
  expect tab.is_focused(css("#change-6"))
  tab.press_in("Resolve Quiet for tablet", "enter")
  expect tab.is_focused(css("#change-5"))
}

test "a joined row doesn't resolve a remark that another tab has taken out of it" {
  tab = open_list(joins: [join_of("Quiet", [1, 6, 11])])
  theirs = sample_with([join_of("Quiet", [1, 6])])
  store_review(tab, theirs, is_heard: false)
  tab.click("Resolve Quiet for phone")
  expect saved_review(tab) == theirs and outline(tab).starts_with("Button 11 Quiet 1 6")
  expect tab.has_text(css(".toast"), "Another tab changed those remarks, so that wasn't saved.")
}
