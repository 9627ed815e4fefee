import random
import test_tabs { BoundingBox, BrowserTab, css }
import ../helpers { box_of, go_to, open_sample, open_with, points_into }
import ../mockups/catalog
import ../rules/device { Device, Width }

with test_tabs

// Those of the pins that reach up into the strips, or past the stage's sides.
fn cut_off(tab: BrowserTab, boxes: [BoundingBox]) -> List<BoundingBox> {
  stage = tab.bounding_box(css("#stage"))
  strips = tab.bounding_boxes(css("figcaption"))
  boxes.filter(pin => {
    pin.x < stage.x
      or pin.x + pin.width > stage.x + stage.width
      or strips.any(strip => pin.y < strip.y + strip.height)
  })
}

fn expect_whole_pin(tab: BrowserTab, device: Str, number: Int, element: Str) {
  pin = tab.bounding_box(css("#{device} .spot .pin", text: "{number}"))
  expect cut_off(tab, [pin]) == []
  expect points_into(pin, box_of(tab, device, element))
}

test "the sample's pin on the navigation shows whole" {
  tab = open_sample()
  expect_whole_pin(tab, "desktop", 4, "Home/Header/Navigation")
  expect tab.texts(css("#phone .tray .pin")) == ["2", "4"]
  expect tab.texts(css("#tablet .tray .pin")) == ["4"]
}

const header_parts: List<Str> = [
  "Home/Header",
  "Home/Header/Logo",
  "Home/Header/Sign in button",
  "Home/Header/Menu icon",
]

fn expect_header_pins(tab: BrowserTab, device: Str, hidden: [Text]) {
  expect tab.texts(css("#{device} .tray .pin")) == hidden
  expect overlapping(tab, device) == []
  for i, element in header_parts {
    if not hidden.has("{i + 1}") { expect_whole_pin(tab, device, i + 1, element) }
  }
}

test "pins in the header show whole, side by side and in a single frame" {
  tab = open_with(header_parts)
  for is_single in [false, true] {
    if is_single { tab.type("Width", "320") }
    expect_header_pins(tab, "phone", ["3"])
    if is_single { tab.type("Width", "600") }
    expect_header_pins(tab, "tablet", [])
    if is_single { tab.type("Width", "1440") }
    expect_header_pins(tab, "desktop", ["4"])
  }
}

test "no element's pin is cut off, whatever the screen, the window and the width" {
  set_time_limit(120s)
  screen = catalog.screens[each(0..catalog.screens.size)]
  tab = open_with(screen.elements.map(element => element.id[..]))
  go_to(tab, screen.name())
  for window in [1440, 900, 390] {
    tab.resize(window, 900)
    for width in ["all", "320", "600", "1024", "1440"] {
      if width == "all" { tab.click("All three") } else { tab.type("Width", width) }
      expect cut_off(tab, tab.bounding_boxes(css(".spot button"))) == []
    }
  }
}

const price = "Home/Featured/Cabins/Heron House card/Price"
const rating = "Cabin/Overview/Title row/Title/Rating"

// Those of a frame's pins that lie over an earlier one.
fn overlapping(tab: BrowserTab, device: Str) -> List<BoundingBox> {
  boxes = tab.bounding_boxes(css("#{device} .spot button"))
  var found = List<BoundingBox>()
  for i, box in boxes {
    if boxes[..i].any(other => other.overlaps(box)) { found.push(box) }
  }

  found
}

test "two remarks on a price, or three on a rating, don't bury each other" {
  (screen, element, count) = each(("Home", price, 2), ("Cabin", rating, 3))
  tab = open_with(List<Str>.filled(count, element))
  go_to(tab, screen)
  for device in Device.all { expect overlapping(tab, device.name) == [] }
}

// Chooses a remark by clicking on one frame alone, and checks that it's then followed.
fn choose_on_mockup(tab: BrowserTab, device: Str, number: Int) {
  pin = css("#{device} .spot .pin", text: "{number}")
  if tab.is_visible(pin) {
    tab.click(pin)
  } else {
    tab.click(css("#{device} .marker"))
    tab.click(css("[role=menu] .remark-number", text: "{number}"))
  }

  expect tab.texts(css(".followed .heading .remark-number")) == ["{number}"]
}

test "a marker counts its remarks, and points into their element" {
  tab = open_with([price, price])
  expect tab.texts(css(".spot")) == ["×2", "×2", "×2"]
  for device in Device.all {
    marker = tab.bounding_box("2 remarks on Price, Polish is the worst open on {device.name}")
    expect points_into(BoundingBox { ..marker, height: 0.0 }, box_of(tab, device.name, price))
  }
}

test "each of three remarks on a rating can be chosen in each frame, and then shows in all" {
  set_time_limit(120s)
  tab = open_with([rating, rating, rating])
  go_to(tab, "Cabin")
  clicked = each("phone", "tablet", "desktop")
  for number in 1..=3 {
    choose_on_mockup(tab, clicked, number)
    for device in Device.all {
      expect_whole_pin(tab, device.name, number, rating)
      expect overlapping(tab, device.name) == []
    }
  }
}

test "a marker's remarks can be chosen from the keyboard" {
  tab = open_with([price, price, price])
  marker = css("#tablet .marker")
  tab.press_in(marker, "enter")
  for key in ["down", "enter"] { tab.press(key) }
  expect tab.texts(css("#tablet .spot")) == ["2", "×3"] and tab.is_focused(marker)

  // In the menu, a digit finds a remark and Escape closes it. Neither is the page's shortcut.
  for key in ["enter", "3", "enter", "enter", "escape"] { tab.press(key) }
  expect tab.texts(css(".pin[aria-pressed=true]")) == ["3", "3", "3"]
}

fn open_twelve_on_the_save_icon() -> BrowserTab {
  tab = open_with(List<Str>.filled(12, "Cabin/Overview/Title row/Save icon"), first: :blocker)
  go_to(tab, "Cabin")
  tab
}

test "each of twelve remarks on an icon can be chosen" {
  set_time_limit(120s)
  (device, is_single) =
    each(("phone", false), ("tablet", false), ("desktop", false), ("phone", true))
  tab = open_twelve_on_the_save_icon()
  if is_single { tab.type("Width", "320") }
  for number in 1..=12 { choose_on_mockup(tab, device, number) }
}

test "a marker shows the worst severity that's open on its own device" {
  tab = open_twelve_on_the_save_icon()
  expect tab.texts(css(".marker.severity-blocker")) == ["×12", "×12", "×12"]
  tab.click("Resolve 1 for phone")
  expect Device.all.map(device => tab.count(css("#{device.name} .severity-blocker"))) == [0, 1, 1]
  expect tab.name_of(css("#phone .marker.severity-polish"))
    == "12 remarks on Save icon, Polish is the worst open on phone"
}

test "a marker says when none of its remarks is open" {
  tab = open_with([price, price])
  for number in 1..=2 { tab.click("Resolve {number} for tablet") }
  expect tab.name_of(css(".marker.severity-none")) == "2 remarks on Price, none open on tablet"
}

test "pins share a marker only while the window leaves them no room" {
  tab = open_with(List<Str>.filled(3, "Home/Hero/Search bar/Where field"))
  expect tab.texts(css("#phone .spot")) == ["1", "2", "3"]
  tab.resize(800, 900)
  expect tab.texts(css("#phone .spot")) == ["×3"]
  tab.click("Show phone")
  expect tab.texts(css("#phone .spot")) == ["1", "2", "3"]
}

test "pins on one element never overlap, whatever its size, the window and their count" {
  set_time_limit(120s)
  var generator = random.new(each(0..12))
  screen = catalog.screens[generator.below(catalog.screens.size)]
  shown = screen.elements.filter(element => element.hidden_on().is_empty())
  element = shown[generator.below(shown.size)].id
  tab = open_with(List<Str>.filled(2 + generator.below(6), element))
  go_to(tab, screen.name())
  tab.click(css("#remark-2 .heading"))
  tab.resize(390 + generator.below(1500), 900)
  for device in Device.all { expect overlapping(tab, device.name) == [] }
  width: Width = 320 + generator.below(1121)
  tab.type("Width", "{width}")
  expect overlapping(tab, Device.at(width).name) == []
}

// Whether some patch of a pin, at its middle or near the middle of an edge, is clear of those on
// top.
fn has_a_clear_patch(pin: BoundingBox, on_top: [BoundingBox]) -> Bool {
  [(0.5, 0.5), (0.1, 0.5), (0.9, 0.5), (0.5, 0.1), (0.5, 0.9)].any(((across, down)) => {
    (x, y) = (pin.x + across * pin.width - 1.0, pin.y + down * pin.height - 1.0)
    not on_top.any(other => other.overlaps(BoundingBox { x, y, width: 2.0, height: 2.0 }))
  })
}

test "with remarks on every element, no pin or marker is wholly buried" {
  set_time_limit(120s)
  screen = catalog.screens[each(0..catalog.screens.size)]
  count = each(1, 2)
  tab = open_with(screen.elements.flat_map(element => List<Str>.filled(count, element.id)))
  go_to(tab, screen.name())
  boxes = tab.bounding_boxes(css(".spot button"))
  for i, box in boxes { expect has_a_clear_patch(box, boxes[i + 1..]) }
}

test "where pins have to overlap, the followed one is on top, and then the focused one" {
  links =
    ["About", "Hosting", "Help", "Privacy"].map(name => "Home/Footer/Footer links/{name} link")
  tab = open_with(["Home/Footer/Footer links", links[0], links[1], links[2], links[3]])
  (under, over) = ("Pin 1, open on phone", "Pin 2, open on phone")
  (lower, upper) = (tab.bounding_box(under), tab.bounding_box(over))
  expect upper.overlaps(BoundingBox {
    x: lower.x + 16.0,
    y: lower.y + 9.0,
    width: 1.0,
    height: 1.0,
  })

  if each(true, false) {
    tab.click("Follow 1, Footer links")
    tab.focus(over)
  } else {
    tab.focus(under)
  }

  // This step fails if anything else is at that point.
  tab.point_at(under, 16.0, 9.0)
}

test "Tab reaches each pin and marker in turn, and brings a buried one to the top" {
  set_time_limit(120s)
  links =
    ["About", "Hosting", "Help", "Privacy"].map(name => "Home/Footer/Footer links/{name} link")
  tab = open_with(["Home/Footer/Footer links", links[0], links[1], links[1], links[2], links[3]])
  tab.resize(390, 900)
  boxes = tab.bounding_boxes(css("#tablet .spot button"))
  expect not has_a_clear_patch(boxes[0], boxes[1..])

  focused = css("#tablet .spot button:focus")
  tab.focus("Pin 6, open on phone")
  for label in ["1", "2", "×2", "5", "6"] {
    tab.press("tab")
    expect tab.texts(focused) == [label]

    // This step fails if anything else is at that point.
    tab.point_at(focused, 11.0, 11.0)
  }

  for _ in 0..4 { tab.press("shift+tab") }
  tab.press("enter")
  expect tab.texts(css(".followed .heading .remark-number")) == ["1"]
}

test "a followed remark shows its number among more hidden pins than fit" {
  tab = open_with(List<Str>.filled(12, "Home/Header/Navigation"))
  for number in [12, 1] {
    choose_on_mockup(tab, "desktop", number)
    for device in ["phone", "tablet"] {
      tray = tab.bounding_box(css("#{device} .tray-pins"))
      pin = tab.bounding_box("Pin {number}, open on {device}")
      expect tray.x <= pin.x and pin.x + pin.width <= tray.x + tray.width
    }
  }
}
