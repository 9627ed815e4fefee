import test_tabs { css, open_tab }

with test_tabs

test "a phone's icon is tall, and a tablet's is wide" {
  tab = open_tab("/")
  phone = tab.bounding_box(css("[aria-label='Show phone'] path"))
  tablet = tab.bounding_box(css("[aria-label='Show tablet'] path"))
  expect phone.width < phone.height and tablet.width > tablet.height
}

test "wherever a phone or a tablet has an icon, it has that shape" {
  tab = open_tab("/")
  for device in ["phone", "tablet"] {
    for icon in tab.bounding_boxes(
      css(":is(button[aria-label$={device}], #{device} .device) path")
    ) {
      expect (icon.width > icon.height) == (device == "tablet")
    }
  }
}
