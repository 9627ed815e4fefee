import test_tabs { css, open_tab, wait }
import ../helpers { drawn, go_to, is_near, open_with, points_into }

with test_tabs

const see_all = "Home/Featured/Heading row/See all button"

test "a pin points into its element at each width, and while that glides" {
  tab = open_tab("/")
  for (width, device) in [
    ("320", "phone"), ("600", "tablet"), ("1440", "desktop"), ("599", "phone"),
  ] {
    tab.type("Width", width)
    for pause in [100ms, 600ms] {
      wait(pause)
      pin = tab.bounding_box(css("#spot-{device}-1"))
      expect points_into(pin, tab.bounding_box(drawn(device, see_all)))
    }
  }
}

test "a pin waits above the frame wherever its element is hidden" {
  tab = open_tab("/")
  expect tab.texts(css("#phone .spot")) == ["1", "3", "5"]
  expect tab.texts(css("#phone .tray .pin")) == ["2", "4"]
  expect tab.texts(css("#tablet .spot")) == ["1", "2", "3", "5"]
  expect tab.texts(css("#tablet .tray .pin")) == ["4"]
  expect tab.texts(css("#desktop .spot")) == ["1", "2", "3", "4", "5"]
  expect tab.count(css("#desktop .tray")) == 0
  go_to(tab, "Checkout")
  expect tab.texts(css(".pin")) == ["11", "11", "11"]
}

test "a strip says how many pins are hidden, when it can't show them all" {
  tab = open_with(List<Str>.filled(8, "Home/Header/Navigation"))
  expect tab.overflows_horizontally(css("#phone .tray-pins"))
  expect tab.texts(css("#phone .tray-count")) == ["×8"]
}

test "in any window, each strip shows its whole count of hidden pins, and room for one of them" {
  set_time_limit(120s)
  count = each(1, 12)
  tab = open_with(
    List<Str>.filled(count, "Home/Header/Navigation") + ["Home/Header/Sign in button"]
  )
  for window in [1920, 1280, 900, 390] {
    tab.resize(window, 900)
    for (device, hidden) in [("phone", count + 1), ("tablet", count)] {
      expect tab.texts(css("#{device} .tray-count")) == ["×{hidden}"]
      expect not tab.overflows_horizontally(css("#{device} :is(figcaption, .tray, .tray-count)"))
      expect tab.bounding_box(css("#{device} .tray-pins")).width
        >= tab.bounding_box("Pin 1, open on {device}").width
    }
  }
}

test "the thread runs from a remark's pin on the phone to its pin on the desktop" {
  tab = open_tab("/")
  tab.click("Pin 5, open on tablet")
  thread = tab.bounding_box(css(".thread path"))
  (first, last) = (tab.bounding_box(css("#spot-phone-5")), tab.bounding_box(css("#spot-desktop-5")))
  expect is_near(thread.x, first.x) and is_near(thread.x + thread.width, last.x)
  expect is_near(thread.y + thread.height, first.y + first.height)
}

test "a pin looks as the legend says it will" {
  tab = open_tab("/")
  tab.click("Resolve 1 for phone")
  expect tab.texts(css("#phone .spot .is-open.severity-major")) == ["5"]
  expect tab.texts(css("#phone .spot .is-unaffected")) == ["3"]
  expect tab.texts(css(".is-resolved")) == ["1"]
}
