import ../helpers { join_of, sample_with }
import ../mockups/catalog { screens }
import ../mockups/sample
import ./remark { Wording }
import ./review { CannotJoin, Review }

test "joining and separating change no remark, and a change of one remark is gone" {
  var review = sample_with([join_of("Quiet", [11, 1, 6]), join_of("Card", [5, 7])])
  expect review.remarks == sample.first_review().remarks
  review.separate("sample-11")
  expect review.joins == [join_of("Quiet", [1, 6]), join_of("Card", [5, 7])]
  for id in ["sample-6", "sample-7"] { review.separate(id) }
  expect review == sample.first_review()
}

test "a join needs remarks that are here, and of one component" {
  wanted = each(join_of("Mixed", [1, 5]), join_of("Missing", [1, 6, 12]))
  var review = sample.first_review()
  expect review.join(screens, wanted) fails CannotJoin {}
  expect review == sample.first_review()
}

test "what's no longer in the mockups can't be joined" {
  expect sample.first_review().can_join(screens, join_of("Quiet", [1, 6]).ids)
  expect not sample.first_review().can_join([], join_of("Quiet", [1, 6]).ids)
}

test "a new join takes its remarks out of any other" {
  expect sample_with([join_of("Mine", [1, 6]), join_of("Theirs", [6, 11])]).joins
    == [join_of("Theirs", [6, 11])]
}

test "a remark leaves its change when it's deleted, or moved to another component" {
  var review = sample_with([join_of("Quiet", [1, 6, 11])])
  for (element, left) in [
    ("Checkout/Order/Form/Pay now button", join_of("Quiet", [1, 6, 11])),
    ("Home/Hero/Search bar/Guests field", join_of("Quiet", [1, 11])),
  ] {
    seen = copy review.remarks[5]
    expect review.revise(screens, seen, Wording { ..seen.wording(), element })
    expect review.joins == [left]
  }

  review.remove("sample-1")
  expect review.joins == []
}

test "when the mockups change, a join keeps its remarks in the component that has most" {
  saved = json.encode(sample_with([join_of("Quiet", [1, 6, 11]), join_of("Card", [5, 7])]))
  moved_to = each("Home/Footer", "Home/Old button")
  var review = json.decode<Review>(
    saved
      .replace("Home/Featured/Heading row/See all button", moved_to)
      .replace("Snowdrift card", "Old card")
  )
  review.fit_joins(screens)
  expect review.joins == [join_of("Quiet", [6, 11])]
}

test "joins are saved, and a review whose joins are damaged isn't read" {
  review = sample_with([join_of("Quiet", [1, 6]), join_of("Card", [5, 7])])
  saved = json.encode(review)
  expect json.try_decode<Review>(saved) == review
  for damaged in [`"sample-5"]`, `"sample-1"]`, `"sample-12"]`] {
    expect json.try_decode<Review>(saved.replace(`"sample-6"]`, damaged)) is none
  }

  expect json.try_decode<Review>(saved.replace(`"Quiet"`, `" "`)) is none
}
