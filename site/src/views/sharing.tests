import json
import test_tabs { css, open_tab }
import ../helpers {
  add_file, click_element, file_from, go_to, open_after_older_version, store_review, store_text,
}
import ../mockups/sample

with test_tabs

test "a teammate's file adds its new remarks once, and reopens nothing" {
  reviewer = open_tab("/", browser: "reviewer")
  click_element(reviewer, "phone", "Home/Hero/Welcome/Pitch/Headline")
  reviewer.type("Remark", "Loud")
  reviewer.click("Pin remark")
  sent = file_from(reviewer)

  designer = open_tab("/")
  designer.click("Resolve 1 for phone")
  designer.click("Share")
  expect add_file(designer, sent[..200]) == "theirs.json isn't a review."
  expect add_file(designer, sent) == "theirs.json added 1 remark. 1 remark differs."
  expect add_file(designer, sent) == "theirs.json has no new remarks. 1 remark differs."
  designer.click("Done")
  expect designer.texts(css("#remark-12 .words")) == ["Loud"]
  expect designer.is_visible("Pin 1, resolved on phone")
}

test "a teammate's file doesn't bring back a remark that was deleted, even after a reload" {
  sent = file_from(open_tab("/", browser: "teammate"))
  tab = open_tab("/")
  tab.click("Delete 4")
  tab.reload()
  tab.click("Share")
  expect add_file(tab, sent) == "theirs.json has no new remarks. 1 remark was left out as deleted."
  tab.click("Done")
  expect tab.texts(css(".remark .heading .remark-number")) == ["1", "3", "5", "2"]
}

// A review as someone might write it by hand. Its remark 1 is sound, and its remark 7 has these
// words and this status on a phone.
fn handwritten(words: Str, on_phone: Str) -> Text {
  remarks = [(1, "Loud"[..], "open"[..]), (7, words, on_phone)].map(((number, text, status)) => """
    \{"id": "theirs-{number}", "number": {number}, "element": "Home/Hero", "author": "Bo",
     "text": "{text}", "severity": "blocker",
     "status": \{"phone": "{status}", "tablet": "unaffected", "desktop": "unaffected"}}
    """)

  `{"last_number": 7, "remarks": [` + remarks.join(", ") + "]}"
}

test "a file is refused whole if it would bring in a remark with no words or no device" {
  (words, on_phone) = each(("Dull", "unaffected"), ("", "open"), (` \n\u00a0`, "open"))
  tab = open_tab("/")
  tab.click("Share")
  expect add_file(tab, handwritten(words, on_phone))
    == "theirs.json wasn't added, since its remark 7 has no words or no device."
  expect tab.count(css(".remark")) == 5
  expect add_file(tab, handwritten("Dull", "resolved")) == "theirs.json added 2 remarks."
}

test "a review with no record of deletions keeps out the sample's, wherever it was saved" {
  saved = handwritten("Dull", "open")
  is_older = each(true, false)
  tab = if is_older { open_after_older_version(saved) } else { open_tab("/") }
  if not is_older { store_text(tab, saved) }
  tab.reload()
  tab.click("Share")
  sent = json.encode(sample.first_review())
  expect add_file(tab, sent)
    == "theirs.json has no new remarks. 11 remarks were left out as deleted."
  for step in ["Done", "Delete 1", "Undo"] { tab.click(step) }
  expect tab.texts(css(".remark .words")) == ["Loud", "Dull"]
}

test "a file that's added in one tab isn't lost to an edit that another had begun" {
  (first, second) = (open_tab("/"), open_tab("/"))
  first.click("Edit 3")
  first.type("Remark", "Still floats")
  second.click("Share")
  expect add_file(second, handwritten("Dull", "resolved")) == "theirs.json added 2 remarks."
  second.click("Done")
  first.click("Save")
  words = css(":is(#remark-3, #remark-12, #remark-13) .words")
  expect second.texts(words) == ["Still floats", "Loud", "Dull"]
  first.click("Undo")
  expect second.texts(words)[1..] == ["Loud", "Dull"]
  expect second.is_visible("Pin 13, resolved on phone")
}

test "the message counts from the saved review, even if this tab missed a deletion" {
  tab = open_tab("/")
  var saved = sample.first_review()
  saved.remove("sample-4")
  store_review(tab, saved, is_heard: false)
  tab.click("Share")
  expect add_file(tab, json.encode(sample.first_review()))
    == "theirs.json has no new remarks. 1 remark was left out as deleted."
}

test "a review can be emptied, and the sample brought back" {
  tab = open_tab("/")
  for step in ["More", "Start an empty review", "Delete them all"] { tab.click(step) }
  tab.reload()
  expect tab.count(css(".pin")) == 0 and tab.is_visible("Nobody has remarked on this screen yet.")
  go_to(tab, "Change list")
  expect tab.has_text(css(".empty"), "There are no remarks yet.")
  for step in ["More", "Add the sample remarks"] { tab.click(step) }
  expect tab.texts(css("#summary")) == ["11 open changes to 8 components"]
  expect tab.has_text(css(".toast"), "Added 11 remarks from the sample.")
}
