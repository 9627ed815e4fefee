import test_tabs { css, open_tab }
import ../helpers {
  add_file, click_element, go_to, join_of, join_rows, open_after_older_version, sample_with,
  store_text,
}
import ../rules/device { everywhere }
import ../rules/remark { Remark, Wording }

with test_tabs

test "a saved review that can't be read isn't replaced in silence" {
  tab = open_tab("/")
  store_text(tab, "damaged")
  tab.reload()
  expect tab.is_visible("The saved review couldn't be read, so this is the sample.")
  tab.click("Resolve 1 for phone")
  expect tab.stored(:unsent, "review.unread") == "damaged"
}

test "a review keeps its deletions and joins, whichever version of the page saved it" {
  set_time_limit(120s)
  var theirs = sample.first_review()
  wording = Wording {
    element: "Home/Hero",
    text: "Loud",
    severity: :minor,
    shows: everywhere(true),
  }

  theirs.add(Remark("theirs", "Bo", wording))
  var ours = sample_with([join_of("Quiet buttons", [1, 6])])
  ours.merge(theirs)
  ours.remove("theirs")

  is_older = each(true, false)
  tab = if is_older { open_after_older_version(json.encode(ours)) } else { open_tab("/") }
  if not is_older {
    tab.click("Share")
    expect add_file(tab, json.encode(theirs)) == "theirs.json added 1 remark."
    for step in ["Done", "Delete 12"] { tab.click(step) }
    go_to(tab, "Change list")
    join_rows(tab, ["1", "6"], "Quiet buttons")
  }

  for _ in 0..2 {
    go_to(tab, "Change list")
    expect tab.count(css(".remark-number")) == 11
    expect tab.texts(css(".joined :is(h4, .remark-number)")) == ["Quiet buttons", "1", "6"]
    tab.reload()
  }

  tab.click("Share")
  expect add_file(tab, json.encode(theirs))
    == "theirs.json has no new remarks. 1 remark was left out as deleted."
  tab.click("Save the review to a file")
  expect json.decode<Review>(tab.downloads()[0].text()) == ours
}

test "what an older version saved stands in until the first change, and is left as it was" {
  var older = sample.first_review()
  older.remove("sample-4")
  tab = open_after_older_version(json.encode(older))
  expect tab.stored_keys(:unsent) == [] and tab.is_disabled("Undo")
  click_element(tab, "desktop", "Home/Footer")
  tab.type("Remark", "Dull")
  tab.click("Pin remark")
  tab.reload()
  expect tab.texts(css(".remark .heading .remark-number")) == ["1", "3", "5", "12", "2"]
  expect tab.texts(css("#remark-12 .credit")) == ["Ada"]
  expect tab.stored(:local, "review") == json.encode(older)

  store_text(tab, "damaged")
  expect tab.is_visible("The saved review couldn't be read, so this is an older copy.")
}

test "the oldest version's review opens, and the sample's remark that it lacks counts as deleted" {
  kept = sample.first_review().remarks.filter(remark => remark.number != 4)
  tab = open_after_older_version(`{"last_number": 11, "remarks": ` + json.encode(kept) + "}")
  expect tab.texts(css(".remark .heading .remark-number")) == ["1", "3", "5", "2"]
  tab.click("Share")
  expect add_file(tab, json.encode(sample.first_review()))
    == "theirs.json has no new remarks. 1 remark was left out as deleted."
  for step in ["Take theirs for Navigation", "Done"] { tab.click(step) }
  expect tab.texts(css("#remark-12 strong")) == ["Navigation"]
}

test "an older version's review that can't be read is kept, and is mentioned until there's another" {
  tab = open_after_older_version("damaged")
  expect tab.texts(css(".toast")).size == 1
  expect tab.is_visible("The saved review couldn't be read, so this is the sample.")
  tab.click("Resolve 1 for phone")
  tab.reload()
  expect tab.texts(css(".toast")) == [] and tab.stored(:local, "review") == "damaged"
}

// Until shared files were checked, one could bring in a remark like this.
test "a saved remark with no device is kept, isn't called resolved, and can be mended" {
  tab = open_tab("/")
  saved = `{"last_number": 1, "remarks": [{"id": "a", "number": 1, "element": "Home/Hero", `
    + `"author": "Bo", "text": "Loud", "severity": "major", `
    + `"status": {"phone": "unaffected", "tablet": "unaffected", "desktop": "unaffected"}}]}`
  store_text(tab, saved)
  tab.reload()
  expect tab.texts(css(".resolver > span, .done")) == ["No device is ticked"]

  go_to(tab, "Change list")
  for step in ["Include resolved", "Download"] { tab.click(step) }
  expect tab.downloads()[0].text().contains("- [ ] **Major:** Loud")

  go_to(tab, "Home")
  for step in ["Edit 1", "Shows on phone", "Save", "Resolve 1 for phone"] { tab.click(step) }
  expect tab.texts(css(".resolver > span, .done")) == ["1", "Resolved"]
  go_to(tab, "Change list")
  tab.click("Download")
  expect tab.downloads()[1].text().contains("- [x] **Major:** Loud")
}

test "a remark that can't be saved stays on the page, with a warning" {
  tab = open_tab("/")
  tab.set_storage_full(true)
  tab.click("Edit 1")
  tab.type("Remark", "Darker, please")
  tab.click("Save")
  expect tab.texts(css("#remark-1 .words")) == ["Darker, please"]
  expect tab.has_text(css("[role=alert]"), "couldn't be saved")
}

test "the browser stops asking before a reload once a later save has worked" {
  tab = open_tab("/")
  tab.set_storage_full(true)
  tab.click("Resolve 1 for phone")
  tab.set_storage_full(false)
  tab.click("Resolve 1 for tablet")
  tab.reload()
  expect tab.browser_messages() == [] and tab.is_visible("Pin 1, resolved on phone")
}
