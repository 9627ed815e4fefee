import random
import test_tabs { BoundingBox, BrowserTab, css }
import ../helpers { box_of, go_to, open_sample, open_with, points_into }
import ../mockups/catalog
import ../rules/device { Device, Width }

with test_tabs

// Those of the pins that reach up into the strips, or past the stage's sides.
fn cut_off(tab: BrowserTab, boxes: [BoundingBox]) -> List<BoundingBox> {
  stage = tab.bounding_box(css("#stage"))
  strips = tab.bounding_boxes(css("figcaption"))
  boxes.filter(pin => {
    pin.x < stage.x
      or pin.x + pin.width > stage.x + stage.width
      or strips.any(strip => pin.y < strip.y + strip.height)
  })
}

fn expect_whole_pin(tab: BrowserTab, device: Str, number: Int, element: Str) {
  pin = tab.bounding_box(css("#{device} .spot .pin", text: "{number}"))
  expect cut_off(tab, [pin]) == []
  expect points_into(pin, box_of(tab, device, element))
}

test "the sample's pin on the navigation shows whole" {
  tab = open_sample()
  expect_whole_pin(tab, "desktop", 4, "Home/Header/Navigation")
  expect tab.texts(css("#phone .tray .pin")) == ["2", "4"]
  expect tab.texts(css("#tablet .tray .pin")) == ["4"]
}

const header_parts: List<Str> = [
  "Home/Header",
  "Home/Header/Logo",
  "Home/Header/Sign in button",
  "Home/Header/Menu icon",
]

fn expect_header_pins(tab: BrowserTab, device: Str, hidden: [Text]) {
  expect tab.texts(css("#{device} .tray .pin")) == hidden
  for i, element in header_parts {
    if not hidden.has("{i + 1}") { expect_whole_pin(tab, device, i + 1, element) }
  }
}

test "pins in the header show whole, side by side and in a single frame" {
  tab = open_with(header_parts)
  for is_single in [false, true] {
    if is_single { tab.type("Width", "320") }
    expect_header_pins(tab, "phone", ["3"])
    if is_single { tab.type("Width", "600") }
    expect_header_pins(tab, "tablet", [])
    if is_single { tab.type("Width", "1440") }
    expect_header_pins(tab, "desktop", ["4"])
  }
}

test "no element's pin is cut off, whatever the screen, the window and the width" {
  set_time_limit(120s)
  screen = catalog.screens[each(0..catalog.screens.size)]
  tab = open_with(screen.elements.map(element => element.id[..]))
  go_to(tab, screen.name())
  for window in [1440, 900, 390] {
    tab.resize(window, 900)
    for width in ["all", "320", "600", "1024", "1440"] {
      if width == "all" { tab.click("All three") } else { tab.type("Width", width) }
      expect cut_off(tab, tab.bounding_boxes(css(".spot button"))) == []
    }
  }
}

const price = "Home/Featured/Cabins/Heron House card/Price"
const rating = "Cabin/Overview/Title row/Title/Rating"

// Those of a frame's pins that lie over an earlier one.
fn overlapping(tab: BrowserTab, device: Str) -> List<BoundingBox> {
  boxes = tab.bounding_boxes(css("#{device} .spot button"))
  var found = List<BoundingBox>()
  for i, box in boxes {
    if boxes[..i].any(other => other.overlaps(box)) { found.push(box) }
  }

  found
}

test "two remarks on a price, or three on a rating, don't bury each other" {
  (screen, element, count) = each(("Home", price, 2), ("Cabin", rating, 3))
  tab = open_with(List<Str>.filled(count, element))
  go_to(tab, screen)
  for device in Device.all { expect overlapping(tab, device.name) == [] }
}

test "pins on one element never overlap, whatever its size, the window and their count" {
  set_time_limit(120s)
  var generator = random.new(each(0..12))
  screen = catalog.screens[generator.below(catalog.screens.size)]
  shown = screen.elements.filter(element => element.hidden_on().is_empty())
  element = shown[generator.below(shown.size)].id
  tab = open_with(List<Str>.filled(2 + generator.below(6), element))
  go_to(tab, screen.name())
  tab.click(css("#remark-2 .heading"))
  tab.resize(390 + generator.below(1500), 900)
  for device in Device.all { expect overlapping(tab, device.name) == [] }
  width: Width = 320 + generator.below(1121)
  tab.type("Width", "{width}")
  expect overlapping(tab, Device.at(width).name) == []
}
