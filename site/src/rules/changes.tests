import ../mockups/catalog
import ../mockups/sample

fn outline(remarks: [Remark]) -> List<Text> {
  by_component(remarks.map(remark => Change(catalog.screens, remark))).map(section => {
    numbers = section.changes.map(change => "{change.remark.number}").join(" ")
    "{section.component.label}: {numbers}"
  })
}

test "components are in order of their worst remark, and then of their names" {
  expect outline(sample.first_review().remarks) == [
    "Button: 11 1 6", "Field: 2", "Cabin card: 5 7", "Filter chip: 8", "Home page: 3",
    "Price summary: 9", "Header: 4", "Rating: 10",
  ]
  expect outline([]).is_empty()
}

test "a remark whose element no longer exists is still listed" {
  stray = Remark { ..sample.first_review().remarks[0], element: "Home/Old banner" }
  expect outline([stray]) == ["No longer in the mockups: 1"]
}

test "what has left the mockups goes by its severity too, but is last in a tie" {
  remarks = sample.first_review().remarks
  stray = Remark { ..remarks[2], element: "Home/Old banner" }
  expect outline([remarks[3], stray, remarks[8]])
    == ["Price summary: 9", "No longer in the mockups: 3", "Header: 4"]
}
