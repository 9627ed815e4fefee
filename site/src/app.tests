import test_tabs { css, open_blank_tab, open_tab, wait }
import ./helpers { click_element, drawn, go_to, is_near }

with test_tabs

test "the navigation gives way to a menu icon on a phone" {
  tab = open_tab("/")
  expect tab.count(css("#desktop [data-element='Home/Header/Navigation']")) == 1
  expect tab.count(css("#phone [data-element='Home/Header/Navigation']")) == 0
  expect tab.count(css("#phone [data-element='Home/Header/Menu icon']")) == 1
}

test "the buttons and the ruler choose the width" {
  tab = open_tab("/")
  expect tab.texts(css(".size")) == ["390 px", "768 px", "1200 px"]
  tab.click("Show tablet")
  expect tab.texts(css(".size")) == ["768 px"]
  tab.type("Width", "599")
  wait(1s)
  expect tab.texts(css("#phone .size")) == ["599 px"]
  expect tab.attribute("Show phone", "aria-pressed") == "true"
}

test "playing ends at the widest width, unless another is chosen on the way" {
  tab = open_tab("/")
  tab.set_frame_rate(4)
  tab.click("Play through every width")
  wait(9s)
  expect tab.texts(css(".size")) == ["1440 px"]
  tab.click("Play through every width")
  wait(1s)
  tab.click("Show tablet")
  wait(9s)
  expect tab.texts(css(".size")) == ["768 px"]
}

test "another screen can be chosen while the layout is still moving" {
  tab = open_tab("/")
  tab.click("Show phone")
  tab.click("Show desktop")
  wait(100ms)
  tab.click(css("[role=tab]", showing: "Checkout"))
  expect tab.name_of(css(".canvas")) == "Checkout on a desktop"
  expect tab.texts(css(".size")) == ["1200 px"]
}

test "a phone starts with its own layout, and has room to write a remark" {
  tab = open_blank_tab()
  tab.resize(390, 800)
  tab.visit("/")
  expect tab.texts(css(".size")) == ["390 px"]
  go_to(tab, "Checkout")
  click_element(tab, "phone", "Checkout/Order/Form/Heading")
  tab.type("Remark", "Say what for")
  tab.click("Pin remark")
  expect tab.is_visible("Pin 12, open on phone")
  expect not tab.overflows_horizontally(css("html, #stage, #side-panel, [role=tablist]"))
  go_to(tab, "Change list")
  expect not tab.overflows_horizontally(css("html, .changes-page"))
}

test "random use doesn't break the page" {
  set_time_limit(120s)
  open_tab("/").run_random_steps(80)
}

test "the browser draws words as wide as they were measured" {
  tab = open_tab("/")
  for element in ["Home/Hero/Welcome/Pitch/Headline", "Home/Hero/Welcome/Pitch/Subheading"] {
    click_element(tab, "tablet", element)
    measured = tab.bounding_box(css("#tablet .chosen"))
    expect is_near(tab.bounding_box(drawn("tablet", element)).width, measured.width)
  }
}
