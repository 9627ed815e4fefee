import test_tabs { BrowserTab, css, open_tab }
import ../helpers { click_element, go_to }

with test_tabs

fn add_file(tab: BrowserTab, contents: [u8]) -> Text {
  tab.add_file("theirs.json", "application/json", contents)
  tab.type("Choose files", "theirs.json")
  tab.texts(css("#outcomes p")).last() else ""
}

test "a teammate's file adds its new remarks once, and reopens nothing" {
  reviewer = open_tab("/", browser: "reviewer")
  click_element(reviewer, "phone", "Home/Hero/Welcome/Pitch/Headline")
  reviewer.type("Remark", "Loud")
  reviewer.click("Pin remark")
  reviewer.click("Share")
  reviewer.click("Save the review to a file")
  sent = reviewer.downloads()[0].body

  designer = open_tab("/")
  designer.click("Resolve 1 for phone")
  designer.click("Share")
  expect add_file(designer, sent[..200]) == "theirs.json isn't a review."
  expect add_file(designer, sent) == "theirs.json added 1 remark."
  expect add_file(designer, sent) == "theirs.json has no new remarks."
  designer.click("Done")
  expect designer.texts(css("#remark-12 .words")) == ["Loud"]
  expect designer.is_visible("Pin 1, resolved on phone")
}

test "a review can be emptied, and the sample brought back" {
  tab = open_tab("/")
  for step in ["More", "Start an empty review", "Delete them all"] { tab.click(step) }
  tab.reload()
  expect tab.count(css(".pin")) == 0 and tab.is_visible("Nobody has remarked on this screen yet.")
  go_to(tab, "Change list")
  expect tab.has_text(css(".empty"), "There are no remarks yet.")
  for step in ["More", "Add the sample remarks"] { tab.click(step) }
  expect tab.texts(css("#summary")) == ["11 open changes to 8 components"]
}
