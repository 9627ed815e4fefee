import ../helpers { all_between, join_of, sample_with, with_edit }
import ../mockups/catalog { screens }
import ./device { just }

fn with_resolved(take review: Review, number: Int, device: Device) -> Review {
  review.set_resolved("sample-{number}", device, true)
  review
}

// Takes every row of file 0.
fn take_all(edit here: Review, file: Review) -> Taken {
  var taken = Taken()
  for row in all_between(here, file) {
    differences.take_theirs(edit here, screens, row)
    taken.note(0, row)
  }

  taken
}

// Whether each of a file's rows is passed over, in the order of Share's lists.
fn passed(taken: Taken, here: Review, file: Review, file_number: Int = 1) -> List<Bool> {
  all_between(here, file).map(row => taken.passes_over(file_number, screens, here, row))
}

test "an edit is passed over if it unticks a device whose status was taken" {
  var here = sample_with([])
  taken = take_all(edit here, with_resolved(here, 1, :phone))
  expect passed(taken, here, with_edit(here, 1, it => it.shows = just([:tablet]))) == [true]
  expect passed(taken, here, with_edit(here, 1, it => it.shows = just([:phone]))) == [false]
  expect passed(taken, here, with_resolved(here, 1, :tablet)) == [false]
}

test "taking an edit takes its whole version, but no device's status" {
  var here = sample_with([])
  taken = take_all(edit here, with_edit(here, 4, it => it.shows.phone = true))
  expect passed(taken, here, with_edit(here, 4, it => it.text = "Other")) == [true]
  expect passed(taken, here, with_resolved(here, 4, :phone)) == [false]
}

test "a remark that was brought back is kept whole, except from its own file" {
  var here = sample_with([])
  here.remove("sample-1")
  taken = take_all(edit here, sample_with([]))
  other = with_resolved(with_edit(here, 1, it => it.severity = :minor), 1, :tablet)
  expect passed(taken, here, other) == [true, true]
  expect passed(taken, here, other, file_number: 0) == [false, false]
}

test "a join that was taken isn't renamed, added to, or left by a remark that moves" {
  var here = sample_with([])
  taken = take_all(edit here, sample_with([join_of("Quiet", [1, 6])]))
  for join in [join_of("Soft", [1, 6]), join_of("Quiet", [1, 6, 11])] {
    expect passed(taken, here, sample_with([join])) == [true]
  }

  expect passed(taken, here, with_edit(here, 6, it => it.element = "Home/Footer")) == [true]
  button = "Checkout/Order/Form/Pay now button"
  expect passed(taken, here, with_edit(here, 6, it => it.element = button)) == [false]
}

test "what's left of something taken is still kept, and what has replaced it isn't" {
  var here = sample_with([])
  theirs = with_edit(sample_with([join_of("Quiet", [1, 6, 11])]), 3, it => it.text = "Theirs")
  taken = take_all(edit here, theirs)
  other = sample_with([join_of("Other", [1, 6])])

  // Another tab makes these changes.
  here = with_edit(here, 3, it => it.severity = :blocker)
  here.separate("sample-11")
  expect passed(taken, here, other) == [true, true]
  here = with_edit(here, 3, it => it.text = "Mine")
  here.separate("sample-6")
  expect passed(taken, here, other) == [false, false]
}
