import test_tabs { css, open_blank_tab, open_tab, wait }
import ./helpers { click_element, drawn, go_to, is_near }

with test_tabs

test "the README's example runs as shown" {
  tab = open_tab("/")
  for step in ["More", "Start an empty review", "Delete them all"] { tab.click(step) }
  click_element(tab, "phone", "Home/Hero/Search bar/Find a cabin button")
  tab.type("Remark", "Make this button taller.")
  for step in ["Shows on tablet", "Major"] { tab.click(step) }
  tab.type("Your name", "Ada")
  for step in ["Pin remark", "Resolve 1 for phone"] { tab.click(step) }
  go_to(tab, "Change list")
  tab.click("Copy as Markdown")
  expect tab.copied() == """
    # Change list

    1 open change to 1 component

    ## Button

    - [ ] **Major:** Make this button taller.
      - Pin 1, by Ada, on Home › Hero › Search bar › Find a cabin button
      - Open on tablet
      - Resolved on phone

    """
}

test "the navigation gives way to a menu icon on a phone" {
  tab = open_tab("/")
  expect tab.count(css("#desktop [data-element='Home/Header/Navigation']")) == 1
  expect tab.count(css("#phone [data-element='Home/Header/Navigation']")) == 0
  expect tab.count(css("#phone [data-element='Home/Header/Menu icon']")) == 1
}

test "the buttons and the ruler choose the width" {
  tab = open_tab("/")
  expect tab.texts(css(".size")) == ["390 px", "768 px", "1200 px"]
  tab.click("Show tablet")
  expect tab.texts(css(".size")) == ["768 px"]
  tab.type("Width", "599")
  wait(1s)
  expect tab.texts(css("#phone .size")) == ["599 px"]
  expect tab.attribute("Show phone", "aria-pressed") == "true"
}

test "playing ends at the widest width, unless another is chosen on the way" {
  tab = open_tab("/")
  tab.set_frame_rate(4)
  tab.click("Play through every width")
  wait(9s)
  expect tab.texts(css(".size")) == ["1440 px"]
  tab.click("Play through every width")
  wait(1s)
  tab.click("Show tablet")
  wait(9s)
  expect tab.texts(css(".size")) == ["768 px"]
}

test "another screen can be chosen while the layout is still moving" {
  tab = open_tab("/")
  tab.click("Show phone")
  tab.click("Show desktop")
  wait(100ms)
  tab.click(css("[role=tab]", showing: "Checkout"))
  expect tab.name_of(css(".canvas")) == "Checkout on a desktop"
  expect tab.texts(css(".size")) == ["1200 px"]
}

test "a phone starts with its own layout, and has room to write a remark" {
  tab = open_blank_tab()
  tab.resize(390, 800)
  tab.visit("/")
  expect tab.texts(css(".size")) == ["390 px"]
  go_to(tab, "Checkout")
  click_element(tab, "phone", "Checkout/Order/Form/Heading")
  tab.type("Remark", "Say what for")
  tab.click("Pin remark")
  expect tab.is_visible("Pin 12, open on phone")
  expect not tab.overflows_horizontally(css("html, #stage, #side-panel, [role=tablist]"))
  go_to(tab, "Change list")
  expect not tab.overflows_horizontally(css("html, .changes-page"))
}

test "the remarks are below the mockup in a narrow window, and beside it in a wide one" {
  tab = open_tab("/")
  tab.resize(799, 900)
  (mockup, panel) = (tab.bounding_box(css(".mockup-pane")), tab.bounding_box(css("#side-panel")))
  expect mockup.width == 799.0 and panel.width == 799.0
  expect is_near(panel.y, mockup.y + mockup.height) and is_near(panel.height, mockup.height / 1.5)
  expect not tab.is_visible(css("[role=separator]"))
  tab.resize(800, 900)
  beside = tab.bounding_box(css("#side-panel"))
  expect beside.y == mockup.y and beside.width == 372.0 and tab.is_visible(css("[role=separator]"))
}

// Each case has the buttons to press Enter on, any key that follows, and where the focus ends.
test "however a card leaves its list, the focus stays on it, or goes to a neighbor" {
  set_time_limit(120s)
  cases: List<(Str, Str, Str)> = [
    ("Delete 5", "", "#remark-2"),
    ("Delete 4", "", "#remark-2"),
    ("Delete 3|Undo|Follow 3, Search bar", "ctrl+shift+z", "#remark-5"),
    ("Follow 2, Guests field", "2", "#remark-2"),
    ("Delete 1|Delete 2|Delete 3|Delete 4|Delete 5", "", "#side-panel"),
  ]

  (buttons, keys, focused) = cases[each(0..cases.size)]
  tab = open_tab("/")
  for button in buttons.split('|') { tab.press_in(button, "enter") }
  for key in keys.words() { tab.press(key) }
  expect tab.is_focused(css(focused))
}

test "the focus goes on from a deleted card, though a question came between" {
  tab = open_tab("/")
  tab.click("Edit 3")
  tab.type("Remark", "Still floats")
  for button in ["Delete 3", "Discard"] { tab.press_in(button, "enter") }
  expect tab.is_focused(css("#remark-5"))
}

test "another tab's deletion moves the focus only from the card that has it" {
  (tab, other) = (open_tab("/"), open_tab("/"))
  tab.focus("Edit 3")
  other.click("Delete 1")
  expect tab.is_focused("Edit 3")
  other.click("Delete 3")
  expect tab.is_focused(css("#remark-5"))
  tab.focus("Show phone")
  other.click("Delete 5")
  expect tab.is_focused("Show phone")
}

test "whichever row is resolved, the focus goes to the one that came next, or else before" {
  set_time_limit(120s)
  tab = open_tab("/")
  go_to(tab, "Change list")
  tab.click("Phone")
  start = each(0, 4)
  while tab.count(css("li")) > 1 {
    numbers = tab.texts(css(".remark-number"))
    position = min(start, numbers.size - 1)
    tab.press_in("Resolve {numbers[position]} for phone", "enter")
    expect tab.is_focused(css("#change-{numbers.get(position + 1) else numbers[position - 1]}"))
  }
}

test "random use doesn't break the page" {
  set_time_limit(120s)
  open_tab("/").run_random_steps(80)
}

// A killed browser can lose a minute of saves in any area but :unsent.
test "whatever is done, nothing is saved where a crash could take it" {
  set_time_limit(120s)
  tab = open_tab("/")
  click_element(tab, "desktop", "Home/Footer")
  for field in ["Remark", "Your name"] { tab.type(field, "Ada") }
  tab.click("Pin remark")
  tab.run_random_steps(20)
  expect tab.stored_keys(:local) + tab.stored_keys(:session) == []
  expect tab.stored_keys(:unsent) == ["author", "review"]
}

test "the browser draws words as wide as they were measured" {
  tab = open_tab("/")
  for element in ["Home/Hero/Welcome/Pitch/Headline", "Home/Hero/Welcome/Pitch/Subheading"] {
    click_element(tab, "tablet", element)
    measured = tab.bounding_box(css("#tablet .chosen"))
    expect is_near(tab.bounding_box(drawn("tablet", element)).width, measured.width)
  }
}
