import test_tabs { BrowserTab, css, open_tab }
import ../helpers { click_element, go_to, open_with }
import ../mockups/catalog

with test_tabs

test "remarks on hidden elements are listed separately" {
  tab = open_tab("/")
  expect tab.texts(css("#hidden strong")) == ["Guests field", "Navigation"]
  expect tab.texts(css("#remark-4 .credit")) == ["Tomas Berg · hidden on phone and tablet"]
  tab.type("Width", "1023")
  expect tab.texts(css("#pinned .heading .remark-number")) == ["1", "2", "3", "5"]
  expect tab.texts(css("#hidden .remark-number")) == ["4"]
  tab.type("Width", "1024")
  expect tab.texts(css("#pinned .heading .remark-number")) == ["1", "2", "3", "4", "5"]
  expect tab.count(css("#hidden")) == 0
}

test "resolving for phones leaves the other widths open, and is saved" {
  tab = open_tab("/")
  tab.click("Resolve 1 for phone")
  tab.reload()
  expect tab.is_visible("Pin 1, resolved on phone")
  expect tab.is_visible("Pin 1, open on tablet") and tab.is_visible("Pin 1, open on desktop")
  expect tab.texts(css(".resolver [aria-pressed=true]")) == ["Phone"]
  tab.click("Resolve 1 for phone")
  expect tab.is_visible("Pin 1, open on phone")
}

test "a screen's tab counts a remark until it's resolved at all of its widths" {
  tab = open_tab("/")
  expect tab.texts(css("#remark-3 .resolver button")) == ["Tablet", "Desktop"]
  tab.click("Resolve 3 for tablet")
  expect tab.texts(css(".top-bar .count"))[..4] == ["5", "3", "2", "1"]
  tab.click("Resolve 3 for desktop")
  expect tab.texts(css(".top-bar .count"))[..4] == ["4", "3", "2", "1"]
}

test "two tabs that resolve different widths keep each other's work" {
  (first, second) = (open_tab("/"), open_tab("/"))
  first.click("Resolve 1 for phone")
  second.click("Resolve 1 for desktop")
  for tab in [first, second] {
    expect tab.texts(css(".resolver [aria-pressed=true]")) == ["Phone", "Desktop"]
  }
}

test "a pin and its card choose each other" {
  tab = open_tab("/")
  tab.click("Pin 3, not a problem on phone")
  expect tab.texts(css(".followed strong")) == ["Search bar"]
  tab.click("Follow 2, Guests field")
  expect tab.texts(css(".pin[aria-pressed=true]")) == ["2", "2", "2"]
}

test "when a card is deleted by keyboard, the focus goes to the next, where Enter does nothing" {
  tab = open_tab("/")
  tab.press_in("Delete 3", "enter")
  expect tab.is_focused(css("#remark-5"))
  tab.press("enter")
  expect tab.count(css(".resolver [aria-pressed=true]")) == 0 and tab.count(css(".remark")) == 4
}

test "a form that closes doesn't send the focus to a card that had it earlier" {
  tab = open_tab("/")
  tab.focus("Edit 1")
  click_element(tab, "phone", "Home/Hero/Welcome/Pitch/Headline")
  tab.type("Remark", "Loud")
  tab.press("ctrl+enter")
  expect tab.count(css("#remark-12.followed")) == 1 and not tab.is_focused(css("#remark-1"))
}

fn is_followed_pin_in_view(tab: BrowserTab) -> Bool {
  stage = tab.bounding_box(css("#stage"))
  strip = tab.bounding_boxes(css("figcaption"))[0]
  tab.bounding_boxes(css(".spot [aria-pressed=true]")).any(pin => {
    strip.y + strip.height <= pin.y and pin.y + pin.height <= stage.y + stage.height
  })
}

test "following a remark scrolls to its pin, though its element is hidden on the desktop" {
  tab = open_with(["Home/Header/Menu icon"])
  tab.resize(1920, 800)
  tab.scroll_by(css("#stage"), 0.0, 2000.0)
  tab.click("Follow 1, Menu icon")
  expect is_followed_pin_in_view(tab)
}

test "following a remark shows one of its pins, whichever devices hide its element" {
  set_time_limit(120s)
  screen = catalog.screens[each(0..catalog.screens.size)]
  one_of_each_kind = Map.of(screen.elements, element => (element.hidden_on(), element.id)).values()
  tab = open_with(one_of_each_kind.map(id => id[..]))
  tab.resize(1920, 600)
  go_to(tab, screen.name())
  for number in 1..=one_of_each_kind.size {
    for scroll in [-2000.0, 2000.0] {
      tab.scroll_by(css("#stage"), 0.0, scroll)
      tab.click(css("#remark-{number} .heading"))
      expect is_followed_pin_in_view(tab)
    }
  }
}
