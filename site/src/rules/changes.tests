import ../mockups/catalog
import ../helpers { join_of, sample_with }
import ../mockups/sample
import ./remark { Wording }

fn outline(remarks: [Remark]) -> List<Text> {
  outline_of(remarks.map(remark => plain(catalog.screens, remark)))
}

fn outline_of(changes: [Change]) -> List<Text> {
  by_component(changes).map(section => {
    numbers =
      section.changes.map(change => change.shown.map(it => "{it.number}").join("+")).join(" ")
    "{section.component.label}: {numbers}"
  })
}

test "components are in order of their worst remark, and then of their names" {
  expect outline(sample.first_review().remarks) == [
    "Button: 11 1 6", "Field: 2", "Cabin card: 5 7", "Filter chip: 8", "Home page: 3",
    "Price summary: 9", "Header: 4", "Rating: 10",
  ]
  expect outline([]).is_empty()
}

test "a remark whose element no longer exists is still listed" {
  stray = Remark { ..sample.first_review().remarks[0], element: "Home/Old banner" }
  expect outline([stray]) == ["No longer in the mockups: 1"]
}

test "what has left the mockups goes by its severity too, but is last in a tie" {
  remarks = sample.first_review().remarks
  stray = Remark { ..remarks[2], element: "Home/Old banner" }
  expect outline([remarks[3], stray, remarks[8]])
    == ["Price summary: 9", "No longer in the mockups: 3", "Header: 4"]
}

test "rows that tie go by the lowest number that they show" {
  var review = sample_with([join_of("Pay", [1, 11])])
  seen = copy review.remarks[5]
  _ = review.revise(catalog.screens, seen, Wording { ..seen.wording(), severity: :blocker })
  expect outline_of(gather(catalog.screens, review, Filter {}))[0] == "Button: 1+11 6"
  review.set_resolved("sample-1", :phone, true)
  expect outline_of(gather(catalog.screens, review, Filter { device: :phone }))[0] == "Button: 6 11"
}
