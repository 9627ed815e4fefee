// Steps and targets that the page's tests share.
import json
import test_tabs { BoundingBox, BrowserTab, css, open_blank_tab, open_tab }
import ./mockups/catalog
import ./mockups/sample
import ./rules/device { Width, everywhere }
import ./rules/joining { Join }
import ./rules/layout { Layout }
import ./rules/pinning
import ./rules/remark { Remark, Severity, Wording }
import ./rules/review { Review }

// A first visit in a window of 1440 by 900, where a change of width takes no time.
pub fn open_sample() -> BrowserTab {
  tab = open_blank_tab()
  tab.resize(1440, 900)
  tab.set_reduced_motion(true)
  tab.visit("/")
  tab
}

// The same, with one remark on each of these elements in place of the sample. They're open at all
// widths, and all but the first are Polish.
pub fn open_with(elements: [Str], first: Severity = :polish) -> BrowserTab {
  var review = Review()
  for i, element in elements {
    severity = if i == 0 { first } else { Severity.polish }
    wording = Wording { element, text: "Hm", severity, shows: everywhere(true) }
    review.add(Remark("test-{i}", "Ada", wording))
  }

  tab = open_sample()
  tab.store(:unsent, "review", json.encode(review))
  tab
}

// The sample's remarks 1, 6 and 11 are about Button, and 5 and 7 about Cabin card.
pub fn join_of(title: Str, numbers: [Int]) -> Join {
  Join { title, ids: Set.of(numbers.map(number => "sample-{number}")) }
}

pub fn sample_with(joins: [Join]) -> Review {
  var review = sample.first_review()
  for join in joins { review.join(catalog.screens, join) }
  review
}

// The change list, for the sample with these joins.
pub fn open_joined(joins: [Join]) -> BrowserTab {
  tab = open_tab("/")
  tab.store(:unsent, "review", json.encode(sample_with(joins)))
  go_to(tab, "Change list")
  tab
}

// The change list has to be showing. A row is named by its number or its title.
pub fn join_rows(tab: BrowserTab, rows: [Str], title: Str) {
  for row in rows { tab.click("Choose {row}") }
  tab.click("Join")
  tab.type("Title", title)
  tab.click("Save")
}

pub fn saved_review(tab: BrowserTab) -> Review {
  json.decode<Review>(tab.stored(:unsent, "review") else return sample.first_review())
}

// Another tab rewords a remark. This tab misses that, as a frozen one would.
pub fn reword_elsewhere(tab: BrowserTab, number: Int, text: Str) {
  var review = saved_review(tab)
  seen = review.remarks.first_where(remark => remark.number == number) else panic("no such remark")
  _ = review.revise(catalog.screens, seen, Wording { ..seen.wording(), text })
  tab.store(:unsent, "review", json.encode(review), is_heard: false)
}

pub fn file_from(tab: BrowserTab) -> List<u8> {
  for step in ["Share", "Save the review to a file", "Done"] { tab.click(step) }
  tab.downloads()[0].body
}

// Share has to be open. This returns what it says of the file.
pub fn add_file(tab: BrowserTab, contents: [u8], name: Str = "theirs.json") -> Text {
  tab.add_file(name, "application/json", contents)
  tab.type("Choose files", name)
  tab.texts(css("#outcomes p")).last() else ""
}

// An element of the mockup, in one device's frame.
pub fn drawn(device: Str, element: Str) -> Text { css("#{device} [data-element=\"{element}\"]") }

// An element's whole box in the window. What's `drawn` of an icon or of words is only their ink.
pub fn box_of(tab: BrowserTab, device: Str, element: Str) -> BoundingBox {
  label = tab.texts(css("#{device} .size"))[0]
  width: Width = label.cut(' ').0.to_int() else panic("the strip gives the width")
  screen = catalog.screens[catalog.screen_number_of(element) else panic("no such element")]
  box = pinning.box_of(screen, Layout(screen, width), element) else panic("the element is hidden")
  frame = tab.bounding_box(css("#{device} .canvas"))
  scale = frame.width / F64(width)
  BoundingBox {
    x: frame.x + F64(box.x) * scale,
    y: frame.y + F64(box.y) * scale,
    width: F64(box.width) * scale,
    height: F64(box.height) * scale,
  }
}

pub fn go_to(tab: BrowserTab, name: Str) { tab.click(css(".top-bar [role=tab]", showing: name)) }

pub fn is_near(a: F64, b: F64) -> Bool { (a - b).abs() <= 1.0 }

pub fn points_into(pin: BoundingBox, box: BoundingBox) -> Bool {
  box.x <= pin.x <= box.x + box.width and box.y <= pin.y + pin.height <= box.y + box.height
}

// Moves the pointer to a point of the window, over or beside the frames.
pub fn point_to(tab: BrowserTab, x: F64, y: F64) {
  surface = css(".surface")
  origin = tab.bounding_box(surface)
  tab.point_at(surface, x - origin.x, y - origin.y)
}

pub fn click_element(tab: BrowserTab, device: Str, element: Str) {
  box = tab.bounding_box(drawn(device, element))
  point_to(tab, box.x + box.width / 2.0, box.y + box.height / 2.0)
  tab.pointer_down()
  tab.pointer_up()
}

// The name of what the remark that's being written is attached to, if there is one.
pub fn attached(tab: BrowserTab) -> Text { tab.texts(css(".composer h2")).join("") }
