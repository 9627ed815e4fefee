import json
import random
import test_tabs { BrowserTab, css, open_tab }
import ../helpers {
  add_file, click_element, file_from, go_to, join_of, join_rows, open_list, pin_remark,
  reword_elsewhere, sample_with, saved_review, store_review, summary, with_edit,
}
import ../mockups/catalog
import ../mockups/sample
import ../rules/device { in_words, just, per_device }
import ../rules/remark { Status, Wording }

with test_tabs

fn open_teammate() -> BrowserTab { open_tab("/", browser: "teammate") }

// All that Share lists, from top to bottom.
fn listed(tab: BrowserTab) -> Text {
  tab.texts(css(".comparison :is(h4, .remark-number, strong, .standing, .altered)")).join(" | ")
}

test "taking a teammate's edit keeps the number, the author and what's resolved here" {
  set_time_limit(120s)
  teammate = open_teammate()
  teammate.click("Edit 3")
  teammate.type("Remark", "Can't be pressed")
  for step in ["Blocker", "Save"] { teammate.click(step) }

  tab = open_tab("/")
  for step in ["Resolve 3 for tablet", "Share"] { tab.click(step) }
  before = saved_review(tab)
  expect add_file(tab, file_from(teammate)) == "theirs.json has no new remarks. 1 remark differs."
  expect saved_review(tab) == before
  tablet = "Resolved or reopened | 3 | Search bar | Tablet: resolved in yours, open in theirs"
  expect listed(tab) == "Edited | 3 | Search bar | {tablet}"

  tab.click("Take theirs for 3")
  expect listed(tab) == tablet
  expect saved_review(tab).remarks[2] == Remark {
    ..before.remarks[2],
    text: "Can't be pressed",
    severity: :blocker,
    status: per_device(Status.unaffected, :resolved, :open),
  }

  tab.click("Done")
  go_to(tab, "Change list")
  expect tab.texts(css("h3"))[..3] == ["Button", "Field", "Home page"]
}

test "each resolved device has a row, and Take all is one step of Undo" {
  set_time_limit(120s)
  teammate = open_teammate()
  go_to(teammate, "Change list")
  for step in ["1 for phone", "11 for phone", "11 for tablet"] { teammate.click("Resolve {step}") }

  tab = open_tab("/")
  before = saved_review(tab)
  tab.click("Share")
  expect add_file(tab, file_from(teammate)) == "theirs.json has no new remarks. 2 remarks differ."
  expect listed(tab)
    == "Resolved or reopened"
      + " | 1 | See all button | Phone: open in yours, resolved in theirs"
      + " | 11 | Pay now button | Phone: open in yours, resolved in theirs"
      + " | 11 | Pay now button | Tablet: open in yours, resolved in theirs"

  tab.click("Take all under Resolved or reopened")
  expect listed(tab) == ""
  tab.click("Done")
  expect saved_review(tab).remarks[0].devices(:open) == [:tablet, :desktop]
  go_to(tab, "Change list")
  expect summary(tab) == "10 open changes to 8 components"
  tab.click("Undo")
  expect saved_review(tab) == before and tab.is_disabled("Undo")
}

test "a newly ticked device arrives open, and stays so unless its own row is taken" {
  set_time_limit(120s)
  teammate = open_teammate()
  for step in ["Edit 4", "Shows on desktop", "Save", "Resolve 4 for desktop"] {
    teammate.click(step)
  }

  tab = open_tab("/")
  tab.click("Share")
  _ = add_file(tab, file_from(teammate))
  expect listed(tab) == "Edited | 4 | Navigation"
  tab.click("Take theirs for 4")
  expect listed(tab)
    == "Resolved or reopened | 4 | Navigation | Desktop: open in yours, resolved in theirs"
  for step in ["Done", "Share"] { tab.click(step) }
  expect listed(tab) == "" and saved_review(tab).remarks[3].devices(:open) == [:tablet, :desktop]
}

test "a remark that was deleted here is offered, and comes back with the next number" {
  set_time_limit(120s)
  teammate = open_teammate()
  click_element(teammate, "phone", "Home/Hero/Welcome/Pitch/Headline")
  teammate.type("Remark", "Loud")
  for step in ["Pin remark", "Delete 5"] { teammate.click(step) }
  sent = file_from(teammate)

  tab = open_tab("/")
  before = saved_review(tab).remarks
  tab.click("Delete 4")
  tab.reload()
  tab.click("Share")
  expect add_file(tab, sent) == "theirs.json added 1 remark. 1 remark was left out as deleted."
  expect listed(tab) == "Deleted here | Navigation"
  expect tab.texts(css(".comparison small"))
    == ["Tomas Berg · Home › Header › Navigation · Open on tablet"]

  tab.click("Take theirs for Navigation")
  expect add_file(tab, sent) == "theirs.json has no new remarks." and listed(tab) == ""
  after = saved_review(tab).remarks
  expect after[..10] == before.filter(remark => remark.number != 4)
  expect after[10].number == 12 and after[10].text == "Loud"
  expect after[11..] == [Remark { ..before[3], number: 13 }]
}

test "after a review is emptied, its own file brings nothing back until that's chosen" {
  set_time_limit(120s)
  tab = open_tab("/")
  kept = file_from(tab)
  for step in ["More", "Start an empty review", "Delete them all", "Share"] { tab.click(step) }
  expect add_file(tab, kept)
    == "theirs.json has no new remarks. 11 remarks were left out as deleted."
  expect saved_review(tab).remarks == [] and tab.count(css("[aria-label='Deleted here'] li")) == 11

  presses = each("Take all under Deleted here|Done", "Done|More|Add the sample remarks")
  for target in presses.split('|') { tab.click(target) }
  go_to(tab, "Change list")
  expect summary(tab) == "11 open changes to 8 components"
}

// The sample's file, with the same edit made to each of these remarks.
fn edited_file(numbers: [Int], make_change: fn(edit Wording)) -> Text {
  var review = sample.first_review()
  for number in numbers { review = with_edit(review, number, make_change) }
  json.encode(review)
}

test "both versions show whole, with a mark on just what differs, and fit a phone" {
  link = "https://example.com/{"w".repeat(80)}"
  tab = open_tab("/")
  tab.resize(320, 700)
  tab.click("Share")
  _ = add_file(tab, edited_file([3], it => it = Wording {
    element: "Home/Hero",
    text: "The button sinks below the fields. Line up their bottom edges. {link}",
    severity: :major,
    shows: per_device(true, true, false),
  }))

  expect tab.texts(css(".version")) == [
    "Yours The button floats above the fields. Line up their bottom edges. "
      + "Home › Hero › Search bar Minor · Tablet · Desktop",
    "Theirs The button sinks below the fields. Line up their bottom edges. {link} "
      + "Home › Hero Major · Phone · Tablet",
  ]

  expect tab.texts(css(".version:first-child mark"))
    == ["floats above", "Home › Hero › Search bar", "Minor", "Desktop"]
  expect tab.texts(css(".version:last-child mark"))
    == ["sinks below", link, "Home › Hero", "Major", "Phone"]
  expect not tab.overflows_horizontally(css("html, dialog, .comparison li"))
}

test "each file has its own lists, which follow what's taken here and saved in another tab" {
  set_time_limit(120s)
  (tab, other) = (open_tab("/"), open_tab("/"))
  tab.click("Share")
  _ = add_file(tab, edited_file([3, 5], it => it.text = "Ann's"), name: "ann.json")
  _ = add_file(tab, edited_file([3], it => it.text = "Bo's"), name: "bo.json")
  rows = css(".comparison :is(h3, .remark-number)")
  expect tab.texts(rows).join(" ") == "ann.json 3 5 bo.json 3"

  tab.click(css("[aria-label='ann.json'] header button"))
  expect tab.texts(rows).join(" ") == "bo.json 3 5"
  expect tab.texts(css(".version p"))[..2] == ["Ann's", "Bo's"]
  other.click("Delete 5")
  expect listed(tab) == "Deleted here | Price | Edited | 3 | Search bar | Deleted here | Price"
}

test "taking theirs doesn't replace words that this tab has missed" {
  tab = open_tab("/")
  tab.click("Share")
  _ = add_file(tab, edited_file([1, 3], it => it.text = "Theirs"))
  reword_elsewhere(tab, 3, "Still floats")
  missed = saved_review(tab)
  tab.click("Take all under Edited")
  expect saved_review(tab) == missed and tab.texts(css(".version p"))[2] == "Still floats"
  expect tab.has_text(css(".toast"), "Another tab changed remark 3, so nothing was taken.")
  tab.click("Take all under Edited")
  expect saved_review(tab).remarks.count(remark => remark.text == "Theirs") == 2
}

test "the focus goes on from a row that's taken, and Tab reaches Done after the last" {
  tab = open_tab("/")
  for step in ["Delete 2", "Delete 4", "Share"] { tab.click(step) }
  _ = add_file(tab, edited_file([1, 3, 5], it => it.text = "Theirs"))
  for (button, focused) in [
    ("Take theirs for 3", "#file-0-edited-5"),
    ("Take all under Edited", "#file-0-deleted-2"),
    ("Take theirs for Navigation", "#file-0-deleted-2"),
  ] {
    tab.press_in(button, "enter")
    expect tab.is_focused(css(focused))
  }

  for key in ["tab", "enter", "tab"] { tab.press(key) }
  expect listed(tab) == "" and tab.is_focused("Done")
}

test "a teammate's join arrives only when it's taken, under the numbers that are used here" {
  set_time_limit(120s)
  teammate = open_teammate()
  pin_remark(teammate, "Search/Results/List/Cabins/Ember Hut card/Price")
  go_to(teammate, "Change list")
  join_rows(teammate, ["5", "12"], "Say per night")
  sent = file_from(teammate)

  tab = open_tab("/")
  pin_remark(tab, "Home/Footer")
  go_to(tab, "Change list")
  tab.click("Share")
  expect add_file(tab, sent) == "theirs.json added 1 remark. 1 joined change differs."
  expect tab.texts(css("#summary")) == ["13 open changes to 9 components"]
  expect listed(tab) == "Joined | Say per night | 5 | 13"
  tab.click("Take theirs for Say per night")
  expect tab.texts(css("#summary")) == ["12 open changes to 9 components"]
  expect add_file(tab, sent) == "theirs.json has no new remarks." and listed(tab) == ""
}

test "a teammate's join names what it would alter, and waits for a remark that was deleted here" {
  set_time_limit(120s)
  sent = json.encode(sample_with([join_of("Theirs", [6, 11]), join_of("Card", [5, 7])]))
  tab = open_list(joins: [join_of("Mine", [1, 6])])
  go_to(tab, "Search")
  for step in ["Delete 7", "Share"] { tab.click(step) }
  expect add_file(tab, sent)
    == "theirs.json has no new remarks. 1 remark was left out as deleted. 1 joined change differs."
  expect listed(tab)
    == "Deleted here | Snowdrift card | Joined | Theirs | 6 | 11 | Alters your change Mine (1, 6)"
  expect saved_review(tab).joins == [join_of("Mine", [1, 6])]

  tab.click("Take theirs for Theirs")
  tab.click("Take theirs for Snowdrift card")
  expect saved_review(tab).joins == [join_of("Theirs", [6, 11])]
  expect listed(tab) == "Joined | Card | 5 | 12"
}

test "Take all under Joined is one step of Undo, and the focus goes on from a row" {
  set_time_limit(120s)
  theirs = [join_of("Card", [5, 7]), join_of("Quiet", [1, 6, 11])]
  tab = open_list(joins: [join_of("Mine", [1, 6])])
  before = saved_review(tab)
  tab.click("Share")
  expect add_file(tab, json.encode(sample_with(theirs))).ends_with(" 2 joined changes differ.")
  expect tab.texts(css(".comparison strong")) == ["Quiet", "Card"]
  tab.click("Take all under Joined")
  expect saved_review(tab).joins == theirs.reversed() and listed(tab) == ""
  for step in ["Done", "Undo", "Share"] { tab.click(step) }
  expect saved_review(tab) == before
  _ = add_file(tab, json.encode(sample_with(theirs)))
  tab.press_in("Take theirs for Quiet", "enter")
  expect tab.is_focused(css("#file-0-joined-5"))
}

test "Take all takes two joins that alter the same change of ours" {
  set_time_limit(120s)
  theirs = [join_of("Quiet", [1, 6]), join_of("Pay", [5, 11])]
  var ours = with_edit(sample_with([]), 5, it => it.element = "Checkout/Order/Form/Pay now button")
  var file = copy ours
  ours.join(catalog.screens, join_of("Mine", [1, 5, 6, 11]))
  for join in theirs { file.join(catalog.screens, join) }

  tab = open_tab("/")
  store_review(tab, ours)
  tab.click("Share")
  _ = add_file(tab, json.encode(file))
  tab.click("Take all under Joined")
  expect saved_review(tab).joins == theirs and listed(tab) == ""
}

test "taking an edit that moves a remark to another component separates it" {
  tab = open_list(joins: [join_of("Quiet", [1, 6, 11])])
  tab.click("Share")
  _ = add_file(tab, edited_file([6], it => it.element = "Home/Footer"))
  expect listed(tab) == "Edited | 6 | Show more button"
  tab.click("Take theirs for 6")
  expect saved_review(tab).joins == [join_of("Quiet", [1, 11])]
}

test "taking a join doesn't alter a change that this tab has missed" {
  tab = open_tab("/")
  tab.click("Share")
  _ = add_file(tab, json.encode(sample_with([join_of("Theirs", [6, 11])])))
  missed = sample_with([join_of("Mine", [1, 6])])
  store_review(tab, missed, is_heard: false)
  tab.click("Take theirs for Theirs")
  expect saved_review(tab) == missed and listed(tab).ends_with("Alters your change Mine (1, 6)")
}

test "a row under Joined fits a phone, and leaves when another tab deletes its remarks" {
  set_time_limit(120s)
  (tab, other) = (open_list(joins: [join_of("m".repeat(80), [1, 6])]), open_tab("/"))
  tab.resize(320, 700)
  expect not tab.overflows_horizontally(css("html, .changes-page"))
  tab.click("Share")
  _ = add_file(tab, json.encode(sample_with([join_of("w".repeat(80), [6, 11])])))
  expect tab.count(css(".altered")) == 1
  expect not tab.overflows_horizontally(css("html, dialog, .comparison li"))
  for step in ["More", "Start an empty review", "Delete them all"] { other.click(step) }
  expect tab.texts(css(".comparison h4")) == ["Deleted here"] and saved_review(tab).joins == []
}

fn take_all_in(file: Str, list: Str) -> Text {
  css("[aria-label='{file}'] [aria-label='Take all under {list}']")
}

fn rows_of(tab: BrowserTab, file: Str) -> Text {
  tab.texts(css("[aria-label='{file}'] :is(h4, .remark-number, .standing)")).join(" | ")
}

test "Take all on a second file keeps what was taken from the first, and the other way round" {
  set_time_limit(120s)
  files = [("1", "Resolve 3 for tablet"), ("5", "Resolve 1 for phone")].map(((number, resolve)) => {
    teammate = open_tab("/", browser: "teammate {number}")
    teammate.click("Edit {number}")
    teammate.type("Remark", "New {number}")
    for step in ["Save", resolve] { teammate.click(step) }
    file_from(teammate)
  })

  tab = open_tab("/")
  tab.click("Share")
  for i, name in ["ann.json", "bo.json"] { _ = add_file(tab, files[i], name: name) }
  buttons = ["ann.json", "bo.json"].flat_map(name => [
    take_all_in(name, "Edited"),
    take_all_in(name, "Resolved or reopened"),
  ])
  for button in buttons { tab.click(button) }

  var expected = sample.first_review().remarks
  expected[0].text = "New 1"
  expected[0].status.phone = :resolved
  expected[2].status.tablet = :resolved
  expected[4].text = "New 5"
  expect saved_review(tab).remarks == expected
  expect rows_of(tab, "ann.json")
    == "Edited | 5 | Resolved or reopened | 1 | Phone: resolved in yours, open in theirs"
  expect rows_of(tab, "bo.json")
    == "Edited | 1 | Resolved or reopened | 3 | Tablet: resolved in yours, open in theirs"
  why = "Take all passes over this, since it would change something you took from another file."
  expect tab.texts(css(".passed-over")) == [why, why, why, why]
  expect buttons.all(button => tab.is_disabled(button))

  // That makes the words the second file's, so they're now safe from the first's Take all.
  tab.click(css("[aria-label='bo.json'] [aria-label='Take theirs for 1']"))
  expect saved_review(tab).remarks[0].text == sample.first_review().remarks[0].text
  expect rows_of(tab, "ann.json").starts_with("Edited | 1 | 5 |") and tab.is_disabled(buttons[0])
}

test "Take all keeps a join that was taken from another file, until Share is closed" {
  set_time_limit(120s)
  (quiet, wider, cards) =
    (join_of("Quiet", [1, 6]), join_of("Wider", [6, 11]), join_of("Cards", [5, 7]))
  second = json.encode(sample_with([wider, cards]))
  tab = open_list()
  tab.click("Share")
  _ = add_file(tab, json.encode(sample_with([quiet])), name: "ann.json")
  _ = add_file(tab, second, name: "bo.json")
  tab.click("Take theirs for Quiet")
  tab.click("Take all under Joined")
  expect saved_review(tab).joins == [quiet, cards]
  expect listed(tab) == "Joined | Wider | 6 | 11 | Alters your change Quiet (1, 6)"
  expect tab.count(css(".passed-over")) == 1 and tab.is_disabled("Take all under Joined")

  for step in ["Done", "Share"] { tab.click(step) }
  _ = add_file(tab, second, name: "bo.json")
  expect tab.count(css(".passed-over")) == 0
  for step in ["Take all under Joined", "Done"] { tab.click(step) }
  expect saved_review(tab).joins == [cards, wider]
  expect tab.count(css("section > ul > #change-1")) == 1
}

test "a file that's added again keeps its place, and Escape forgets the files and what was taken" {
  set_time_limit(120s)
  (a, b) = (edited_file([1], it => it.text = "Ann's"), edited_file([5], it => it.text = "Bo's"))
  tab = open_tab("/")
  tab.click("Share")
  for is_again in [false, true] {
    _ = add_file(tab, a, name: "a.json")
    _ = add_file(tab, b, name: "b.json")
    if not is_again { tab.click("Take theirs for 5") }
  }

  expect tab.texts(css(".comparison h3")) == ["a.json"]
  expect rows_of(tab, "a.json") == "Edited | 1 | 5"
  expect tab.texts(css("li:has(.passed-over) .remark-number")) == ["5"]

  tab.press("escape")
  tab.click("Share")
  expect tab.count(css("#outcomes p, .comparison")) == 0
  _ = add_file(tab, a, name: "a.json")
  expect rows_of(tab, "a.json") == "Edited | 1 | 5" and tab.count(css(".passed-over")) == 0
}

test "the focus goes from Take all to a row that it passed over" {
  tab = open_tab("/")
  tab.click("Share")
  _ = add_file(tab, edited_file([3], it => it.text = "Ann's"), name: "ann.json")
  _ = add_file(tab, edited_file([1, 3, 5], it => it.text = "Bo's"), name: "bo.json")
  for name in ["ann.json", "bo.json"] { tab.press_in(take_all_in(name, "Edited"), "enter") }
  expect tab.is_focused(css("#file-1-edited-3"))
}

// A teammate's copy of Button's three remarks. If it has a join, that has the teammate's name.
fn drawn_file(edit generator: random.Rng, name: Str) -> Review {
  var review = sample_with(
    if generator.below(2) == 0 {
      []
    } else {
      [join_of(name, [[1, 6], [6, 11], [1, 11]][generator.below(3)])]
    }
  )

  for _ in 0..3 {
    seen = copy review.remarks[[0, 5, 10][generator.below(3)]]
    device = Device.all[generator.below(2)]
    var wording = seen.wording()
    match generator.below(5) {
      0 => wording.text = name
      1 => wording.element = "Home/Footer"
      2 => wording.shows = just([device])
      else => review.set_resolved(seen.id, device, true)
    }

    _ = review.revise(catalog.screens, seen, wording)
  }

  review
}

// What each remark says, and where it stands on each device that it ticks.
fn facts_in(review: Review) -> Map<Text, Text> {
  var facts = Map<Text, Text>()
  for remark in review.remarks {
    ticked = Device.all.filter(device => remark.status.on(device) != :unaffected)
    facts[remark.id] = "{remark.text} {remark.element} {in_words(ticked)}"
    for device in ticked {
      facts["{remark.id} on {device.name}"] = remark.status.on(device).name
    }
  }

  facts
}

test "whatever is taken from three files, Take all never undoes what came from another" {
  set_time_limit(120s)
  var generator = random.new(each(0..8))
  names = ["ann", "bo", "cy"]
  tab = open_list()
  var ours = sample.first_review()
  ours.remove("sample-{[1, 2][generator.below(2)]}")
  store_review(tab, ours)
  tab.click("Share")
  for name in names {
    _ = add_file(tab, json.encode(drawn_file(edit generator, name)), name: name)
  }

  var came_from = Map<Text, Text>()
  for _ in 0..14 {
    name = names[generator.below(3)]
    list = ["Edited", "Resolved or reopened", "Deleted here", "Joined"][generator.below(4)]
    is_all = generator.below(3) > 0
    place = if is_all { "header" } else { "li:first-child" }
    button = css("[aria-label={name}] [aria-label='{list}'] {place} button:enabled")
    if tab.count(button) == 0 { continue }
    before = saved_review(tab)
    tab.click(button)
    after = saved_review(tab)

    (was, now) = (facts_in(before), facts_in(after))
    if is_all {
      expect came_from.all((fact, file) => file == name or now.get(fact) == was.get(fact))
      expect before.joins.all(join => join.title == name or after.joins.has(join))
    }

    came_from.retain((fact, _) => now.has(fact))
    for fact, value in now {
      // An edit that ticks a device doesn't say whether it's resolved.
      is_newly_ticked = list == "Edited" and not was.has(fact)
      if was.get(fact) != value and not is_newly_ticked { came_from[fact] = name }
    }
  }
}
