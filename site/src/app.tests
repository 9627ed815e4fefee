import test_tabs { css, open_tab }

test "the navigation gives way to a menu icon on a phone" with test_tabs {
  tab = open_tab("/")
  expect tab.count(css("#desktop [data-element='Home/Header/Navigation']")) == 1
  expect tab.count(css("#phone [data-element='Home/Header/Navigation']")) == 0
  expect tab.count(css("#phone [data-element='Home/Header/Menu icon']")) == 1
}
