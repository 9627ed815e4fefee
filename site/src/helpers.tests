// Steps and targets that the page's tests share.
import test_tabs { BoundingBox, BrowserTab, css }

// An element of the mockup, in one device's frame.
pub fn drawn(device: Str, element: Str) -> Text { css("#{device} [data-element=\"{element}\"]") }

pub fn go_to(tab: BrowserTab, name: Str) { tab.click(css(".top-bar [role=tab]", showing: name)) }

pub fn is_near(a: F64, b: F64) -> Bool { (a - b).abs() <= 1.0 }

pub fn points_into(pin: BoundingBox, box: BoundingBox) -> Bool {
  box.x <= pin.x <= box.x + box.width and box.y <= pin.y + pin.height <= box.y + box.height
}

// Moves the pointer to a point of the window, over one device's frame.
pub fn point_to(tab: BrowserTab, device: Str, x: F64, y: F64) {
  surface = css("#{device} .surface")
  origin = tab.bounding_box(surface)
  tab.point_at(surface, x - origin.x, y - origin.y)
}

pub fn click_element(tab: BrowserTab, device: Str, element: Str) {
  box = tab.bounding_box(drawn(device, element))
  point_to(tab, device, box.x + box.width / 2.0, box.y + box.height / 2.0)
  tab.pointer_down()
  tab.pointer_up()
}

// The name of what the remark that's being written is attached to, if there is one.
pub fn attached(tab: BrowserTab) -> Text { tab.texts(css(".composer h2")).join("") }
