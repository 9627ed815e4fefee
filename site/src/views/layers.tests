import test_tabs { css, open_tab }
import ../helpers { attached }

with test_tabs

test "the keyboard alone can remark on an element that's hidden" {
  tab = open_tab("/")
  tab.press_in("Show phone", "enter")
  tab.press_in("Layers", "enter")
  tab.focus(css("[role=tree]"))
  for key in ["down", "down", "down", "enter"] { tab.press(key) }
  expect attached(tab) == "Navigation" and tab.is_focused("Remark")
  tab.type("Remark", "Where did it go?")
  tab.press("ctrl+enter")
  expect tab.texts(css("#phone .tray .pin")) == ["2", "4", "12"]
  expect tab.texts(css("#hidden #remark-12 .resolver button")) == ["Phone"]
}
