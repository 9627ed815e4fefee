import json
import ../helpers { all_between, cramped, join_of, review_of, sample_with, with_edit }
import ../mockups/catalog { screens }
import ./device { just, per_device }
import ./remark { Severity }

fn rows(here: Review, file: Review) -> List<Text> {
  all_between(here, file).map(difference => match difference {
    :edited(ours, _) => "{ours.number} edited"
    :resolved_or_reopened(ours, theirs, device) =>
      "{ours.number} {device.name} {theirs.status.on(device).name}"
    :deleted(theirs) => "{theirs.id} deleted"
    :joined(row) => "{row.join.title} joined"
  })
}

test "a remark is edited if its words, element, severity or devices differ" {
  wording = each(
    Wording { ..cramped, text: "cramped" },
    Wording { ..cramped, element: "Home" },
    Wording { ..cramped, severity: :minor },
    Wording { ..cramped, shows: per_device(true, true, true) },
    Wording { ..cramped, shows: per_device(true, false, false) },
  )

  expect rows(review_of(["a", "b"]), review_of(["b", "c"], wording)) == ["2 edited"]
}

test "rows go by our numbers, whatever order the file has" {
  var here = review_of(["a", "b"])
  var file = review_of(["b", "a"], Wording { ..cramped, text: "Tight" })
  here.set_resolved("b", :phone, true)
  for id in ["a", "b"] { file.set_resolved(id, :tablet, true) }
  expect rows(here, file)
    == ["1 edited", "2 edited", "1 tablet resolved", "2 phone open", "2 tablet resolved"]
  expect count_differing(here, file) == 2
}

test "only our own deletions are listed" {
  var here = review_of(["a", "b", "c"]), file = review_of(["a", "b", "c", "d"])
  for id in ["a", "b"] { here.remove(id) }
  for id in ["b", "c"] { file.remove(id) }
  expect rows(here, file) == ["a deleted"] and count_differing(here, file) == 0
}

test "a version with no words or no device is never offered, but can be replaced" {
  sound = json.encode(review_of(["a", "b"]))
  file =
    json.decode<Review>(each(sound.replace("Cramped", " "), sound.replace("open", "unaffected")))
  var here = review_of(["a", "b"])
  here.set_resolved("a", :phone, true)
  here.remove("b")
  expect rows(here, file) == []
  expect rows(file, here).has("1 edited")
}

test "spaces around the words, the author and the number are no difference" {
  written = json.encode(review_of(["b", "a"])).replace("Cramped", " Cramped ").replace("Ada", "Bo")
  expect rows(review_of(["a", "b"]), json.decode<Review>(written)) == []
}

type Name = a | b | c
type Step = reword(Name, Severity, Device, Device) | resolve(Name, Device) | delete(Name)

fn after(steps: [Step]) -> Review {
  var review = review_of(["a", "b", "c"])
  for step in steps {
    match step {
      :reword(name, severity, one, another) => {
        seen = review.remarks.first_where(remark => remark.id == name.name) else continue
        _ = review.revise(screens, seen, Wording {
          ..cramped,
          severity,
          shows: just([one, another]),
        })
      }
      :resolve(name, device) => review.set_resolved(name.name, device, true)
      :delete(name) => review.remove(name.name)
    }
  }

  review
}

test "taking every row ends with the file's remarks and the rest of ours, and no rows" (
  ours: List<Step>,
  theirs: List<Step>,
) {
  (before, file) = (after(ours), after(theirs))
  var here = copy before
  for difference in edited(here, file) { take_theirs(edit here, screens, difference) }
  for difference in all_between(here, file) { take_theirs(edit here, screens, difference) }
  expect rows(here, file) == []

  expected = file.remarks + before.remarks.filter(remark => not file.has(remark.id))
  expect unnumbered(here.remarks) == unnumbered(expected)
}

fn unnumbered(remarks: [Remark]) -> List<Remark> {
  remarks.map(remark => Remark { ..remark, number: 0 }).sorted_by(remark => remark.id[..])
}

fn offered(here: Review, file: Review) -> List<Join> {
  joined(screens, here, file).map(listed => {
    :joined(row) = listed else panic("Joined has only joins")
    row.join
  })
}

test "their join is offered unless we have just that change with that title" {
  theirs = join_of("Quiet", [1, 6])
  file = sample_with([theirs])
  expect offered(sample_with([join_of("Quiet", [6, 1]), join_of("Card", [5, 7])]), file) == []
  expect offered(file, sample_with([join_of(" Quiet ", [1, 6])])) == []
  for ours in [join_of("Soft", [1, 6]), join_of("Quiet", [1, 6, 11])] {
    expect joined(screens, sample_with([ours]), file)
      == [:joined(Joining { join: theirs, altered: [ours] })]
  }
}

test "their join is cut down to what we have under the same component" {
  file = sample_with([join_of("Quiet", [1, 6, 11])])
  elsewhere = each("Home/Footer", "Home/Old button")
  here = with_edit(sample_with([]), 1, it => it.element = elsewhere)
  expect offered(here, file) == [join_of("Quiet", [6, 11])]
  expect offered(with_edit(here, 6, it => it.element = "Checkout/Order/Form/Pay now button"), file)
    == [join_of("Quiet", [6, 11])]

  // We have two of them under one component, but it isn't theirs.
  expect offered(with_edit(here, 6, it => it.element = "Home/Footer"), file) == []
}

test "a file's join that couldn't be made here isn't offered" {
  written = json.encode(sample_with([join_of("Quiet", [1, 6])]))
  mixed = written.replace(`"sample-6"]`, `"sample-5"]`)
  expect offered(sample_with([]), json.decode<Review>(mixed)) == []
  expect joined([], sample_with([]), json.decode<Review>(written)) == []
}
