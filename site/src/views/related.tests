import test_tabs { css, open_tab }
import ../helpers { click_element, go_to, is_near, join_rows, open_list, open_with }

with test_tabs

test "a remark leads to the open ones about its component on other screens" {
  tab = open_tab("/")
  expect tab.texts(css(".related :is(h3, b)")) == ["Also open on Button", "Checkout", "Search"]
  tab.click(css(".related button", showing: "Checkout"))
  expect tab.texts(css(".followed strong")) == ["Pay now button"]
  tab.click("Resolve 11 for phone")
  tab.click("Resolve 11 for tablet")
  tab.click(css(".related button", showing: "Home"))
  expect tab.texts(css(".related b")) == ["Search"]
}

test "a reviewer sees what's been said about a component before repeating it" {
  tab = open_tab("/")
  go_to(tab, "Checkout")
  click_element(tab, "desktop", "Checkout/Order/Your stay/Heron House card/Price")
  expect tab.texts(css(".related :is(h3, .remark-number)")) == ["Also open on Cabin card", "5", "7"]
}

test "the worst come first, remark by remark, whatever the change list's joins and filter" {
  tab = open_list()
  join_rows(tab, ["6", "11"], "Wider")
  tab.click("Desktop")
  go_to(tab, "Cabin")
  click_element(tab, "desktop", "Cabin/Details/Booking card/Reserve button")
  expect tab.texts(css(".composer .related :is(h3, .remark-number, b)")).join(" ")
    == "Also open on Button 11 Checkout 1 Home 6 Search"
}

test "remarks that are equally severe go by number" {
  tab = open_with(["Search/Header", "Home/Header", "Cabin/Header", "Home/Header/Logo"])
  tab.click("Follow 2, Header")
  expect tab.texts(css(".related .remark-number")) == ["1", "3", "4"]
}

test "a short row starts at the left" {
  tab = open_with(["Home/Header", "Home/Header/Logo"])
  tab.click("Follow 1, Header")
  left = tab.bounding_box(css(".related h3")).x
  expect is_near(tab.bounding_box(css(".related .remark-number")).x, left)
}

test "any button that's a remark's row starts at the left, in a card and in the form" {
  tab = open_with(["Home/Header", "Home/Header/Logo", "Search/Header"])
  for opener in ["Follow 1, Header", "Edit 1"] {
    tab.click(opener)
    numbers = tab.bounding_boxes(css("button.plain > .remark-number"))
    for i, row in tab.bounding_boxes(css("button.plain:has(> .remark-number)")) {
      expect is_near(numbers[i].x, row.x)
    }
  }
}
