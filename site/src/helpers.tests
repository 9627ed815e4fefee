// The reviews, steps and targets that the tests share.
import json
import test_tabs { BoundingBox, BrowserTab, css, open_blank_tab, open_tab }
import ./mockups/catalog
import ./mockups/sample
import ./rules/device { Width, everywhere, per_device }
import ./rules/differences { Difference }
import ./rules/joining { Join }
import ./rules/layout { Layout }
import ./rules/pinning
import ./rules/remark { Remark, Severity, Wording }
import ./rules/review { Review }

// A first visit in a window of 1440 by 900, where a change of width takes no time.
pub fn open_sample() -> BrowserTab {
  tab = open_blank_tab()
  tab.resize(1440, 900)
  tab.set_reduced_motion(true)
  tab.visit("/")
  tab
}

// The same, with one remark on each of these elements in place of the sample. They're open at all
// widths, and all but the first are Polish.
pub fn open_with(elements: [Str], first: Severity = :polish) -> BrowserTab {
  var review = Review()
  for i, element in elements {
    severity = if i == 0 { first } else { Severity.polish }
    wording = Wording { element, text: "Hm", severity, shows: everywhere(true) }
    review.add(Remark("test-{i}", "Ada", wording))
  }

  tab = open_sample()
  store_review(tab, review)
  tab
}

// Older versions of the page kept everything in :local.
pub fn open_after_older_version(saved: Str) -> BrowserTab {
  tab = open_blank_tab()
  tab.store(:local, "review", saved)
  tab.store(:local, "author", `"Ada"`)
  tab.visit("/")
  tab
}

pub const cramped = Wording {
  element: "Home/Header",
  text: "  Cramped ",
  severity: :major,
  shows: per_device(true, true, false),
}

pub fn review_of(ids: [Str], wording: Wording = cramped) -> Review {
  var review = Review()
  for id in ids { review.add(Remark(id, "Ada", wording)) }
  review
}

// The rows of all four lists, in Share's order.
pub fn all_between(here: Review, file: Review) -> List<Difference> {
  differences.edited(here, file)
    + differences.resolved_or_reopened(here, file)
    + differences.deleted(here, file)
    + differences.joined(catalog.screens, here, file)
}

// The sample's remarks 1, 6 and 11 are about Button, and 5 and 7 about Cabin card.
pub fn join_of(title: Str, numbers: [Int]) -> Join {
  Join { title, ids: Set.of(numbers.map(number => "sample-{number}")) }
}

pub fn sample_with(joins: [Join]) -> Review {
  var review = sample.first_review()
  for join in joins { review.join(catalog.screens, join) }
  review
}

// `number` is the one that the remark has in the sample, whatever it has now.
pub fn with_edit(take review: Review, number: Int, make_change: fn(edit Wording)) -> Review {
  seen = review.remarks.first_where(remark => remark.id == "sample-{number}")
    else panic("no such remark")
  var wording = seen.wording()
  make_change(edit wording)
  _ = review.revise(catalog.screens, seen, wording)
  review
}

// The change list of a first visit, or else of the sample with these joins.
pub fn open_list(joins: [Join] = []) -> BrowserTab {
  tab = open_tab("/")
  if not joins.is_empty() { store_review(tab, sample_with(joins)) }
  go_to(tab, "Change list")
  tab
}

// The change list's headings, titles and numbers, from top to bottom. It has to be showing.
pub fn outline(tab: BrowserTab) -> Text { tab.texts(css("h3, h4, .remark-number")).join(" ") }

// The change list has to be showing.
pub fn summary(tab: BrowserTab) -> Text { tab.texts(css("#summary"))[0] }

// The change list has to be showing. A row is named by its number or its title.
pub fn join_rows(tab: BrowserTab, rows: [Str], title: Str) {
  for row in rows { tab.click("Choose {row}") }
  tab.click("Join")
  tab.type("Title", title)
  tab.click("Save")
}

// The page hears this as another tab's save, unless it's to miss it, as a frozen tab would.
pub fn store_review(tab: BrowserTab, review: Review, is_heard: Bool = true) {
  store_text(tab, json.encode(review), is_heard: is_heard)
}

// For what no Review would be saved as, such as one that's damaged.
pub fn store_text(tab: BrowserTab, text: Str, is_heard: Bool = true) {
  tab.store(:unsent, "review", text, is_heard: is_heard)
}

pub fn saved_review(tab: BrowserTab) -> Review {
  json.decode<Review>(tab.stored(:unsent, "review") else return sample.first_review())
}

// Another tab rewords one of the sample's remarks, and this tab misses that.
pub fn reword_elsewhere(tab: BrowserTab, number: Int, text: Str) {
  store_review(tab, with_edit(saved_review(tab), number, it => it.text = text), is_heard: false)
}

pub fn file_from(tab: BrowserTab) -> List<u8> {
  for step in ["Share", "Save the review to a file", "Done"] { tab.click(step) }
  tab.downloads()[0].body
}

// Share has to be open. This returns what it says of the file.
pub fn add_file(tab: BrowserTab, contents: [u8], name: Str = "theirs.json") -> Text {
  tab.add_file(name, "application/json", contents)
  tab.type("Choose files", name)
  tab.texts(css("#outcomes p")).last() else ""
}

// An element of the mockup, in one device's frame.
pub fn drawn(device: Str, element: Str) -> Text { css("#{device} [data-element=\"{element}\"]") }

// An element's whole box in the window. What's `drawn` of an icon or of words is only their ink.
pub fn box_of(tab: BrowserTab, device: Str, element: Str) -> BoundingBox {
  label = tab.texts(css("#{device} .size"))[0]
  width: Width = label.cut(' ').0.to_int() else panic("the strip gives the width")
  screen = catalog.screens[catalog.screen_number_of(element) else panic("no such element")]
  box = pinning.box_of(screen, Layout(screen, width), element) else panic("the element is hidden")
  frame = tab.bounding_box(css("#{device} .canvas"))
  scale = frame.width / F64(width)
  BoundingBox {
    x: frame.x + F64(box.x) * scale,
    y: frame.y + F64(box.y) * scale,
    width: F64(box.width) * scale,
    height: F64(box.height) * scale,
  }
}

pub fn go_to(tab: BrowserTab, name: Str) { tab.click(css(".top-bar [role=tab]", showing: name)) }

pub fn is_near(a: F64, b: F64) -> Bool { (a - b).abs() <= 1.0 }

pub fn points_into(pin: BoundingBox, box: BoundingBox) -> Bool {
  box.x <= pin.x <= box.x + box.width and box.y <= pin.y + pin.height <= box.y + box.height
}

// Moves the pointer to a point of the window, over or beside the frames.
pub fn point_to(tab: BrowserTab, x: F64, y: F64) {
  surface = css(".surface")
  origin = tab.bounding_box(surface)
  tab.point_at(surface, x - origin.x, y - origin.y)
}

pub fn click_element(tab: BrowserTab, device: Str, element: Str) {
  box = tab.bounding_box(drawn(device, element))
  point_to(tab, box.x + box.width / 2.0, box.y + box.height / 2.0)
  tab.pointer_down()
  tab.pointer_up()
}

// Goes to the element's screen, and pins a remark there that shows on the desktop.
pub fn pin_remark(tab: BrowserTab, element: Str, words: Str = "Hm", severity: Severity = :minor) {
  go_to(tab, element.cut('/').0)
  click_element(tab, "desktop", element)
  tab.type("Remark", words)
  for step in [severity.label, "Pin remark"] { tab.click(step) }
}

// The name of what the remark that's being written is attached to, if there is one.
pub fn attached(tab: BrowserTab) -> Text { tab.texts(css(".composer h2")).join("") }
