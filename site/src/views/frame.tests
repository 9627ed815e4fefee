import test_tabs { BoundingBox, BrowserTab, css }
import ../helpers { drawn, open_sample, open_with, points_into }

with test_tabs

// Whether something over a mockup is below every strip, and within the stage's sides.
fn is_in_the_open(tab: BrowserTab, box: BoundingBox) -> Bool {
  stage = tab.bounding_box(css("#stage"))
  stage.x <= box.x
    and box.x + box.width <= stage.x + stage.width
    and tab.bounding_boxes(css("figcaption")).all(strip => strip.y + strip.height <= box.y)
}

fn expect_whole_pin(tab: BrowserTab, device: Str, number: Int, element: Str) {
  pin = tab.bounding_box(css("#{device} .spot .pin", text: "{number}"))
  expect is_in_the_open(tab, pin)
  expect points_into(pin, tab.bounding_box(drawn(device, element)))
}

test "the sample's pin on the navigation shows whole" {
  tab = open_sample()
  expect_whole_pin(tab, "desktop", 4, "Home/Header/Navigation")
  expect tab.texts(css("#phone .tray .pin")) == ["2", "4"]
  expect tab.texts(css("#tablet .tray .pin")) == ["4"]
}

const header_parts: List<Str> = [
  "Home/Header",
  "Home/Header/Logo",
  "Home/Header/Sign in button",
  "Home/Header/Menu icon",
]

fn expect_header_pins(tab: BrowserTab, device: Str, hidden: [Text]) {
  expect tab.texts(css("#{device} .tray .pin")) == hidden
  for i, element in header_parts {
    if not hidden.has("{i + 1}") { expect_whole_pin(tab, device, i + 1, element) }
  }
}

test "pins in the header show whole, side by side and in a single frame" {
  tab = open_with(header_parts)
  for is_single in [false, true] {
    if is_single { tab.type("Width", "320") }
    expect_header_pins(tab, "phone", ["3"])
    if is_single { tab.type("Width", "600") }
    expect_header_pins(tab, "tablet", [])
    if is_single { tab.type("Width", "1440") }
    expect_header_pins(tab, "desktop", ["4"])
  }
}
