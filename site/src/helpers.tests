// Steps and targets that the page's tests share.
import test_tabs { BoundingBox, BrowserTab, css }

// An element of the mockup, in one device's frame.
pub fn drawn(device: Str, element: Str) -> Text { css("#{device} [data-element=\"{element}\"]") }

pub fn go_to(tab: BrowserTab, name: Str) { tab.click(css(".top-bar [role=tab]", showing: name)) }

pub fn is_near(a: F64, b: F64) -> Bool { (a - b).abs() <= 1.0 }

pub fn points_into(pin: BoundingBox, box: BoundingBox) -> Bool {
  box.x <= pin.x <= box.x + box.width and box.y <= pin.y + pin.height <= box.y + box.height
}
