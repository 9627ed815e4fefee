import test_tabs { css, open_tab }

with test_tabs

test "a phone's icon is tall, and a tablet's is wide" {
  tab = open_tab("/")
  phone = tab.bounding_box(css("[aria-label='Show phone'] path"))
  tablet = tab.bounding_box(css("[aria-label='Show tablet'] path"))
  expect phone.width < phone.height and tablet.width > tablet.height
}
