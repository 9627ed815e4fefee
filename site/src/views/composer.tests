import test_tabs { BrowserTab, css, open_tab }
import ../helpers { attached, click_element, go_to, open_sample }

with test_tabs

const find_button = "Home/Hero/Search bar/Find a cabin button"
const headline = "Home/Hero/Welcome/Pitch/Headline"

test "a reviewer clicks a button, writes a remark and says where it shows" {
  tab = open_tab("/")
  click_element(tab, "phone", find_button)
  expect attached(tab) == "Find a cabin button" and tab.is_focused("Remark")
  tab.type("Remark", "Too heavy")
  tab.click("Shows on desktop")
  tab.click("Blocker")
  tab.type("Your name", "Ada")
  tab.click("Pin remark")
  expect attached(tab) == ""

  tab.reload()
  expect tab.texts(css("#remark-12 :is(strong, .badge, .words, .credit)"))
    == ["Find a cabin button", "Blocker", "Too heavy", "Ada"]
  expect tab.is_visible("Pin 12, open on phone") and tab.is_visible("Pin 12, open on desktop")
  expect tab.is_visible("Pin 12, not a problem on tablet")
}

test "a remark needs words and a width, even from the keyboard" {
  tab = open_tab("/")
  click_element(tab, "tablet", headline)
  tab.type("Remark", "  ")
  expect tab.is_disabled("Pin remark")
  tab.type("Remark", "Loud")
  tab.click("Shows on tablet")
  tab.press_in("Remark", "ctrl+enter")
  expect tab.is_visible("Choose at least one.") and tab.count(css(".remark")) == 5
  tab.click("Shows on phone")
  tab.press_in("Remark", "ctrl+enter")
  expect tab.texts(css("#remark-12 .credit")) == ["Anonymous"]
}

test "a half-written remark survives another click, a wider group and another screen" {
  tab = open_tab("/")
  click_element(tab, "tablet", headline)
  tab.type("Remark", "Half a thought")
  click_element(tab, "phone", find_button)
  tab.click("Attach to Hero")
  go_to(tab, "Cabin")
  tab.click("Pin remark")
  expect tab.texts(css(".followed :is(strong, .words, .resolver button)"))
    == ["Hero", "Half a thought", "Phone"]
}

test "canceling asks first, but only if something has been written" {
  tab = open_tab("/")
  click_element(tab, "tablet", headline)
  tab.click("Cancel")
  expect attached(tab) == ""
  click_element(tab, "tablet", headline)
  tab.type("Remark", "Loud")
  tab.click("Cancel")
  tab.click("Keep writing")
  expect tab.value("Remark") == "Loud"
  tab.click("Cancel")
  tab.click("Discard")
  expect attached(tab) == ""
}

test "an edit can move a remark, and leaves nothing behind for the next one" {
  tab = open_tab("/")
  tab.click("Edit 3")
  click_element(tab, "phone", find_button)
  tab.click("Major")
  tab.click("Save")
  click_element(tab, "desktop", headline)
  click_element(tab, "phone", headline)
  tab.type("Remark", "Loud")
  tab.click("Pin remark")

  parts = ":is(strong, .badge, .resolver button)"
  expect tab.texts(css("#remark-3 {parts}"))
    == ["Find a cabin button", "Major", "Tablet", "Desktop"]
  expect tab.texts(css("#remark-12 {parts}")) == ["Headline", "Minor", "Phone"]
}

fn press_keys(tab: BrowserTab, keys: Str) {
  for key in keys.words() { tab.press(key) }
}

test "typing goes on from where it was when the window is narrowed or widened" {
  set_time_limit(120s)
  tab = open_sample()
  tab.click("Delete 5")
  click_element(tab, "desktop", "Home/Hero/Welcome/Hero photo")
  tab.type("Remark", "Make pop")
  press_keys(tab, "left left left")
  tab.resize(720, 900)
  press_keys(tab, "i t space")
  expect tab.value("Remark") == "Make it pop"
  tab.press("ctrl+z")
  expect tab.count(css("#remark-5")) == 0

  tab.type("Your name", "Ad")
  tab.resize(1440, 900)
  tab.press("a")
  expect tab.value("Your name") == "Ada"
}

test "whichever control has the focus keeps it at any size, in the form or out of it" {
  set_time_limit(120s)
  tab = open_sample()
  tab.click("Edit 3")
  is_new = each(true, false)
  if is_new {
    tab.click("Cancel")
    click_element(tab, "desktop", headline)
  }

  tab.type("Remark", "Loud")
  in_form = ["Remark", "Shows on tablet", "Minor", "Cancel", "Attach to Hero"]
    + if is_new { ["Your name", "Pin remark"] } else { ["Save"] }
  for control in in_form + ["Share", "Width", "Pin 1, open on phone", "Layers", "Edit 5"] {
    tab.focus(control)
    for (width, height) in [(768, 1024), (1024, 768), (667, 375), (1440, 900)] {
      tab.resize(width, height)
      expect tab.is_focused(control)
    }
  }
}
