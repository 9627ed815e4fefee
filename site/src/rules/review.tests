import ../helpers { cramped, review_of }
import ../mockups/catalog { screens }
import ./device { everywhere, per_device }

test "resolving a remark for phones leaves it open for tablets" {
  var review = review_of(["a", "b"])
  review.set_resolved("a", :phone, true)
  expect review.remarks[0].status == per_device(Status.resolved, :open, :unaffected)
  expect review.remarks[0].is_open()

  review.set_resolved("a", :tablet, true)
  expect not review.remarks[0].is_open()
  expect review.remarks[1].devices(:open) == [:phone, :tablet]
}

test "a remark can't be resolved or reopened where it never showed" (is_resolved: Bool) {
  var review = review_of(["a"])
  review.set_resolved("a", :desktop, is_resolved)
  expect review == review_of(["a"])
}

test "revising keeps what was resolved, and opens a device that's added" {
  var review = review_of(["a"])
  review.set_resolved("a", :phone, true)
  expect review.revise(screens, review.remarks[0], Wording {
    ..cramped,
    text: "Tight ",
    shows: everywhere(true),
  })

  expect review.remarks[0].status == per_device(Status.resolved, :open, :open)
  expect review.remarks[0].text == "Tight"
  expect not review.revise(screens, Remark("gone", "Ada", cramped), cramped)
}

test "a device that's unticked and then ticked again is open, even if it was resolved" {
  var review = review_of(["a"])
  review.set_resolved("a", :phone, true)
  expect review.revise(screens, review.remarks[0], Wording {
    ..cramped,
    shows: per_device(false, true, false),
  })

  expect review.remarks[0].status == per_device(Status.unaffected, :open, :unaffected)
  expect review.revise(screens, review.remarks[0], cramped)
  expect review == review_of(["a"])
}

test "a deleted remark's number isn't used again, and no remark is added twice" {
  var review = review_of(["a", "b", "a"])
  review.remove("b")
  review.add(Remark("c", "Ada", cramped))
  expect review.remarks.map(remark => "{remark.number}{remark.id}") == ["1a", "3c"]
}

test "a merge renumbers their new remarks, keeps their status, and ignores their other edits" {
  var ours = review_of(["a", "b", "c"]), theirs = review_of(["e", "a", "d"])
  ours.remove("c")
  for id in ["a", "d"] { theirs.set_resolved(id, :phone, true) }
  ours.merge(theirs)
  expect ours.remarks.map(remark => "{remark.number}{remark.id} {remark.status.phone.name}")
    == ["1a open", "2b open", "4e open", "5d resolved"]
}

test "emptying a review remembers earlier deletions too, and starts the numbers again" {
  var ours = review_of(["a", "b"])
  ours.remove("a")
  ours.clear()
  ours.merge(review_of(["a", "b", "c"]))
  expect ours.remarks.map(remark => "{remark.number}{remark.id}") == ["1c"]
}

test "a teammate's deletion neither deletes a remark nor keeps another file from bringing it" {
  var ours = review_of(["a"]), theirs = review_of(["a", "b"])
  theirs.clear()
  ours.merge(theirs)
  ours.merge(review_of(["b"]))
  expect ours == review_of(["a", "b"])
}

test "deletions are saved" {
  var review = review_of(["a", "b"])
  review.remove("a")
  expect json.decode<Review>(json.encode(review)).ever_deleted.keys() == ["a"]
}

test "a saved review reads back, unless two of its remarks share an id" {
  saved = json.encode(review_of(["first", "second"]))
  expect json.try_decode<Review>(saved) == review_of(["first", "second"])
  expect json.try_decode<Review>(saved.replace("second", "first")) is none
}
