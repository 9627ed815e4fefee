import random
import test_tabs { BrowserTab, css, open_blank_tab, open_tab }
import ../helpers {
  attached, box_of, click_element, drawn, go_to, is_near, open_sample, open_with, point_to,
  store_review,
}
import ../mockups/catalog
import ../rules/device { Device }
import ../rules/review { Review }

with test_tabs

const where_field = "Home/Hero/Search bar/Where field"
const when_field = "Home/Hero/Search bar/When field"

// Drags from just outside one element's top left corner to another's bottom right, and holds on.
fn drag_around(tab: BrowserTab, device: Str, first: Str, last: Str, slack: F64 = 2.0) {
  (from, to) = (tab.bounding_box(drawn(device, first)), tab.bounding_box(drawn(device, last)))
  point_to(tab, from.x - slack, from.y - slack)
  tab.pointer_down()
  point_to(tab, to.x + to.width + slack, to.y + to.height + slack)
}

test "a box around two fields attaches to their group, however they're arranged" {
  device = each("phone", "desktop")
  tab = open_tab("/")
  drag_around(tab, device, where_field, when_field)
  expect tab.count(css(".enclosed")) == 2
  expect tab.texts(css(".candidate")) == ["Search bar", "Search bar", "Search bar"]
  tab.pointer_up()
  expect attached(tab) == "Search bar" and tab.count(css(".dragged")) == 0

  outline = tab.bounding_box(css("#tablet .chosen"))
  group = tab.bounding_box(drawn("tablet", "Home/Hero/Search bar"))
  expect is_near(outline.x, group.x) and is_near(outline.y, group.y)
  expect is_near(outline.width, group.width) and is_near(outline.height, group.height)
}

test "a box around a photo picks its group where that's no larger, though a click doesn't" {
  set_time_limit(120s)
  photo = "Cabin/Overview/Gallery/Main photo"
  tab = open_sample()
  go_to(tab, "Cabin")
  for (device, name) in [
    ("phone", "Gallery"), ("tablet", "Main photo"), ("desktop", "Main photo"),
  ] {
    drag_around(tab, device, photo, photo)
    tab.pointer_up()
    expect attached(tab) == name
    tab.press("escape")
  }

  click_element(tab, "phone", photo)
  expect attached(tab) == "Main photo"
}

test "a box can begin outside the frame, and be dragged backward" {
  tab = open_tab("/")
  tab.click("Show phone")
  photo = tab.bounding_box(drawn("phone", "Home/Hero/Welcome/Hero photo"))
  field = tab.bounding_box(drawn("phone", where_field))
  point_to(tab, field.x + field.width + 120.0, field.y + field.height + 4.0)
  tab.pointer_down()
  point_to(tab, photo.x - 120.0, photo.y - 4.0)
  tab.pointer_up()
  expect attached(tab) == "Hero"
}

test "a box that encloses nothing attaches to nothing, and says why" {
  tab = open_tab("/")
  drag_around(tab, "desktop", where_field, when_field, slack: -4.0)
  tab.pointer_up()
  expect attached(tab) == ""
  expect tab.is_visible("Nothing was wholly inside that box. Try a larger one.")
}

test "Escape, or a change of width, abandons a drag" {
  tab = open_tab("/")
  drag_around(tab, "phone", where_field, when_field)
  if each(true, false) { tab.press("escape") } else { tab.press_in("Show tablet", "enter") }
  tab.pointer_up()
  expect attached(tab) == "" and tab.count(css(".dragged")) == 0
}

test "a touch that's interrupted leaves no box behind, and the next one works" {
  tab = open_tab("/")
  surface = css(".surface")
  left = box_of(tab, "tablet", "Home").x - tab.bounding_box(surface).x
  tab.finger_down(surface, left + 5.0, 60.0)
  tab.finger_move(surface, left + 260.0, 125.0)
  expect tab.count(css(".dragged")) == 1
  tab.cancel_touch()
  expect attached(tab) == "" and tab.count(css(".dragged")) == 0
  tab.finger_down(surface, left + 90.0, 165.0)
  tab.finger_up()
  expect attached(tab) == "Hero photo"
}

test "a click with a shaky hand is still a click, and a right click isn't one" {
  tab = open_tab("/")
  field = tab.bounding_box(drawn("phone", where_field))
  point_to(tab, field.x + 20.0, field.y + 15.0)
  tab.right_click(css(".surface"))
  expect attached(tab) == ""
  point_to(tab, field.x + 20.0, field.y + 15.0)
  tab.pointer_down()
  point_to(tab, field.x + 23.0, field.y + 17.0)
  tab.pointer_up()
  expect attached(tab) == "Where field"
}

test "a window that's rearranged in the middle of a drag leaves no box behind" {
  tab = open_tab("/")
  drag_around(tab, "phone", where_field, when_field)
  tab.resize(700, 800)
  expect tab.count(css(".dragged")) == 0
}

// Moves the pointer to a point of the window, whatever part of the stage is there.
fn move_to(tab: BrowserTab, point: (F64, F64)) {
  stage = tab.bounding_box(css("#stage"))
  tab.point_at(css("#stage"), point.0 - stage.x, point.1 - stage.y)
}

fn press_and_let_go(tab: BrowserTab, from: (F64, F64), to: (F64, F64)) {
  move_to(tab, from)
  tab.pointer_down()
  move_to(tab, to)
  tab.pointer_up()
}

test "a box can begin above the frame" {
  (last, group) = each(("Sign in button", "Header"), ("Navigation/Gift cards link", "Navigation"))
  tab = open_with([])
  frame = box_of(tab, "desktop", "Home")
  first = box_of(tab, "desktop", "Home/Header/Navigation/Cabins link")
  end = box_of(tab, "desktop", "Home/Header/{last}")
  from = (first.x - 4.0, frame.y - 4.0)
  press_and_let_go(tab, from, (end.x + end.width + 3.0, end.y + end.height + 3.0))
  expect attached(tab) == group
}

test "a box can begin below the frame" {
  tab = open_with([])
  footer = box_of(tab, "desktop", "Home/Footer")
  from = (footer.x + footer.width - 5.0, footer.y + footer.height + 6.0)
  press_and_let_go(tab, from, (footer.x + 5.0, footer.y - 3.0))
  expect attached(tab) == "Footer"
}

test "a box that reaches past a frame's end attaches alike from each corner, and a click doesn't" {
  set_time_limit(120s)
  (button, device) =
    each(("All three", "phone"), ("All three", "desktop"), ("Show tablet", "tablet"))
  tab = open_sample()
  tab.click(button)

  // A little scrolling brings the strip over the space above the frame.
  for (scroll, band) in [(-2000.0, "Header"), (20.0, "Header"), (2000.0, "Footer")] {
    tab.scroll_by(css("#stage"), 0.0, scroll)
    box = box_of(tab, device, "Home/{band}")
    for distance in [2.0, 24.0] {
      (outer, inner) = if band == "Header" {
        (box.y - distance, box.y + box.height + 2.0)
      } else {
        (box.y + box.height + distance, box.y - 2.0)
      }

      (left, right) = (box.x + 5.0, box.x + box.width + 5.0)
      press_and_let_go(tab, (left, outer), (left, outer))
      expect attached(tab) == ""
      corners = [(left, outer), (right, outer), (right, inner), (left, inner)]
      for i, corner in corners {
        press_and_let_go(tab, corner, corners[(i + 2) % 4])
        expect attached(tab) == band
        tab.press("escape")
      }
    }
  }
}

test "a box around a photo attaches to it, though it begins nearer the next frame or the edge" {
  device = each("tablet", "phone")
  tab = open_with([])
  frame = box_of(tab, device, "Home")
  photo = box_of(tab, device, "Home/Hero/Welcome/Hero photo")
  from = (frame.x - 18.0, photo.y - 3.0)
  press_and_let_go(tab, from, (photo.x + photo.width + 3.0, photo.y + photo.height + 3.0))
  expect attached(tab) == "Hero photo" and tab.is_checked("Shows on {device}")
}

test "a box around anything attaches alike from each corner, however far it reaches sideways" {
  set_time_limit(120s)
  var generator = random.new(each(0..6))
  device = Device.all[generator.below(3)]
  shown = catalog.screens[0].elements.filter(element => element.is_shown.on(device))
  tab = open_with([])
  box = box_of(tab, device.name, shown[generator.below(shown.size)].id)
  mat = tab.bounding_box(css(".mat"))
  left = max(box.x - 2.0 - 200.0 * generator.float(), mat.x + 2.0)
  right = min(box.x + box.width + 2.0 + 200.0 * generator.float(), mat.x + mat.width - 2.0)
  (top, bottom) = (box.y - 2.0, box.y + box.height + 2.0)

  corners = [(left, top), (right, top), (right, bottom), (left, bottom)]
  var forms = List<List<Text>>()
  for i, corner in corners {
    press_and_let_go(tab, corner, corners[(i + 2) % 4])
    expect attached(tab) != ""
    forms.push(tab.texts(css(".composer :is(.crumbs, h2, label:has(:checked))")))
    expect forms[i] == forms[0]
    tab.press("escape")
  }
}

test "a click on the strip doesn't reach the mockup that has scrolled under it" {
  tab = open_sample()
  tab.click("Show phone")
  strip = tab.bounding_box(css("figcaption"))
  photo = "Home/Hero/Welcome/Hero photo"
  tab.scroll_by(css("#stage"), 0.0, box_of(tab, "phone", photo).y - strip.y + 40.0)
  expect box_of(tab, "phone", photo).overlaps(strip)

  blank = (strip.x + 130.0, strip.y + 20.0)
  press_and_let_go(tab, blank, blank)
  move_to(tab, (blank.0 + 1.0, blank.1))
  expect attached(tab) == "" and tab.count(css(".candidate")) == 0
  expect tab.texts(css(".followed strong")) == ["See all button"]
  tab.click("Pin 2, open on phone")
  expect attached(tab) == "" and tab.texts(css(".followed strong")) == ["Guests field"]

  below = (blank.0, strip.y + strip.height + 1.0)
  press_and_let_go(tab, below, below)
  expect attached(tab) == "Hero photo"
}

test "pressing the part of a pin that's above its frame chooses it" {
  tab = open_with(["Home/Header"])
  pin = tab.bounding_box("Pin 1, open on desktop")
  above = (pin.x + 11.0, box_of(tab, "desktop", "Home").y - 6.0)
  press_and_let_go(tab, above, above)
  expect attached(tab) == "" and tab.texts(css(".followed strong")) == ["Header"]
}

test "a click on the strip doesn't choose a pin that has scrolled under it" {
  tab = open_with(["Home/Hero/Welcome/Hero photo"])
  tab.click("Show phone")
  (strip, pin) = (tab.bounding_box(css("figcaption")), tab.bounding_box("Pin 1, open on phone"))
  tab.scroll_by(css("#stage"), 0.0, pin.y - strip.y)
  over_the_pin = (pin.x + 11.0, strip.y + 11.0)
  press_and_let_go(tab, over_the_pin, over_the_pin)
  expect attached(tab) == "" and tab.count(css(".followed")) == 0
}

const pay_now = "Checkout/Order/Form/Pay now button"

fn open_by_touch(width: Int, height: Int, screen: Str, device: Str) -> BrowserTab {
  tab = open_blank_tab()
  tab.add_touch_screen()
  tab.resize(width, height)
  tab.set_reduced_motion(true)
  tab.visit("/")
  go_to(tab, screen)
  tab.click("Show {device}")
  tab
}

// Opening the form scrolls the window, and so may a step that has a target to show.
fn scroll_window_back(tab: BrowserTab) { tab.scroll_by(css(".hint-bar"), 0.0, -2000.0) }

// The point is from the stage's corner, since a step may scroll the window to show its target.
fn tap_stage(tab: BrowserTab, x: F64, y: F64) {
  tab.finger_down(css("#stage"), x, y)
  tab.finger_up()
}

fn form_of(tab: BrowserTab) -> List<Text> {
  tab.texts(css(".composer :is(h2, label:has(:checked))"))
}

test "on a phone held sideways, a tap on Pay now starts a remark on it, at any height" {
  set_time_limit(120s)
  (width, height) = each((667, 375), (740, 360))
  tab = open_by_touch(width, height, "Checkout", "tablet")
  scroll_window_back(tab)
  (stage, strip) = (tab.bounding_box(css("#stage")), tab.bounding_box(css("figcaption")))
  var y = strip.y + strip.height + 2.0
  while y < stage.y + stage.height - 2.0 {
    tab.press("escape")
    scroll_window_back(tab)
    button = box_of(tab, "tablet", pay_now)
    tab.scroll_by(css("#stage"), 0.0, button.y + button.height / 2.0 - y)
    tap_stage(tab, 60.0, y - stage.y)
    expect form_of(tab) == ["Pay now button", "Tablet", "Minor"] and tab.is_focused("Remark")
    y += 8.0
  }

  for key in ["T", "o", "o", "space", "w", "i", "d", "e", "ctrl+enter"] { tab.press(key) }
  go_to(tab, "Change list")
  expect tab.texts(css("section:has(#change-12) :is(h3, #change-12 .words)"))
    == ["Button", "Too wide"]
}

test "in any window, a tap does just what a click there does" {
  set_time_limit(120s)
  windows = [(568, 320), (667, 375), (740, 360), (844, 390), (320, 480), (390, 800)]
  seed = each(0..windows.size)
  var generator = random.new(seed)
  (width, height) = windows[seed]
  screen = catalog.screens[generator.below(catalog.screens.size)].name()
  device = Device.all[generator.below(3)].name
  tab = open_by_touch(width, height, screen, device)

  // A finger is drawn to a pin that's near it, so there are none.
  store_review(tab, Review())
  for _ in 0..5 {
    tab.scroll_by(css("#stage"), 0.0, 600.0 * generator.float() - 200.0)
    (stage, frame) = (tab.bounding_box(css("#stage")), tab.bounding_box(css(".canvas")))
    top = max(frame.y - stage.y, 38.0)
    bottom = min(frame.y + frame.height - stage.y, stage.height)
    x = (frame.x + 2.0 + (frame.width - 4.0) * generator.float()).round()
    y = (top + 2.0 + (bottom - top - 4.0) * generator.float()).round()

    tab.point_at(css("#stage"), x, y)
    tab.pointer_down()
    tab.pointer_up()
    clicked = tab.screen()
    tab.press("escape")
    scroll_window_back(tab)
    tap_stage(tab, x, y)
    expect tab.screen() == clicked and tab.is_focused("Remark")
    tab.press("escape")
  }
}
