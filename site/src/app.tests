import test_tabs { css, open_tab, wait }

with test_tabs

test "the navigation gives way to a menu icon on a phone" {
  tab = open_tab("/")
  expect tab.count(css("#desktop [data-element='Home/Header/Navigation']")) == 1
  expect tab.count(css("#phone [data-element='Home/Header/Navigation']")) == 0
  expect tab.count(css("#phone [data-element='Home/Header/Menu icon']")) == 1
}

test "the buttons and the ruler choose the width" {
  tab = open_tab("/")
  expect tab.texts(css(".size")) == ["390 px", "768 px", "1200 px"]
  tab.click("Show tablet")
  expect tab.texts(css(".size")) == ["768 px"]
  tab.type("Width", "599")
  wait(1s)
  expect tab.texts(css("#phone .size")) == ["599 px"]
  expect tab.attribute("Show phone", "aria-pressed") == "true"
}

test "playing ends at the widest width, unless another is chosen on the way" {
  tab = open_tab("/")
  tab.set_frame_rate(4)
  tab.click("Play through every width")
  wait(9s)
  expect tab.texts(css(".size")) == ["1440 px"]
  tab.click("Play through every width")
  wait(1s)
  tab.click("Show tablet")
  wait(9s)
  expect tab.texts(css(".size")) == ["768 px"]
}

test "another screen can be chosen while the layout is still moving" {
  tab = open_tab("/")
  tab.click("Show phone")
  tab.click("Show desktop")
  wait(100ms)
  tab.click(css("[role=tab]", showing: "Checkout"))
  expect tab.name_of(css(".canvas")) == "Checkout on a desktop"
  expect tab.texts(css(".size")) == ["1200 px"]
}
