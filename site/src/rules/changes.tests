import ../mockups/catalog
import ../helpers { join_of, sample_with, with_edit }
import ../mockups/sample
import ./remark { Status, Wording }

fn outline(remarks: [Remark]) -> List<Text> {
  outline_of(remarks.map(remark => plain_row(catalog.screens, remark)))
}

fn outline_of(changes: [Change]) -> List<Text> {
  by_component(changes).map(section => {
    numbers =
      section.changes.map(change => change.shown.map(it => "{it.number}").join("+")).join(" ")
    "{section.component.label}: {numbers}"
  })
}

test "components are in order of their worst remark, and then of their names" {
  expect outline(sample.first_review().remarks) == [
    "Button: 11 1 6", "Field: 2", "Cabin card: 5 7", "Filter chip: 8", "Home page: 3",
    "Price summary: 9", "Header: 4", "Rating: 10",
  ]
  expect outline([]).is_empty()
}

test "a remark whose element no longer exists is still listed" {
  stray = Remark { ..sample.first_review().remarks[0], element: "Home/Old banner" }
  expect outline([stray]) == ["No longer in the mockups: 1"]
}

test "what has left the mockups goes by its severity too, but is last in a tie" {
  remarks = sample.first_review().remarks
  stray = Remark { ..remarks[2], element: "Home/Old banner" }
  expect outline([remarks[3], stray, remarks[8]])
    == ["Price summary: 9", "No longer in the mockups: 3", "Header: 4"]
}

test "rows that tie go by the lowest number that they show" {
  var review = with_edit(sample_with([join_of("Pay", [1, 11])]), 6, it => it.severity = :blocker)
  expect outline_of(gather(catalog.screens, review, Filter {}))[0] == "Button: 1+11 6"
  review.set_resolved("sample-1", :phone, true)
  expect outline_of(gather(catalog.screens, review, Filter { device: :phone }))[0] == "Button: 6 11"
}

type Pick = Int where 0 <= it < 5

type Step =
  | join(Pick, Pick, Pick)
  | separate(Pick)
  | delete(Pick)
  | move_to_button(Pick)
  | resolve(Pick, Device)
  | resolve_row(Pick, Device)

// Three of the sample's remarks about Button, and two about Cabin card.
const picks = [1, 6, 11, 5, 7]

// The model gives each remark the name of its row. A name that only one remark has is a plain row.
data Modeled { remark: Remark, is_button: Bool, row: Text }

test "after any steps, the list agrees with a plain model" (steps: List<Step>, filter: Filter) {
  var review = sample.first_review()
  for number in [2, 3, 4, 8, 9, 10] { review.remove("sample-{number}") }
  var model = review.remarks.map(remark => Modeled {
    remark,
    is_button: remark.element.ends_with("button"),
    row: remark.id,
  })

  for turn, step in steps {
    fresh = "turn {turn}"
    match step {
      :join(a, b, c) => {
        ids = Set.of([a, b, c].map(pick => "sample-{picks[pick]}"))
        if ids.size < 2 { continue }
        review.join(catalog.screens, Join { title: fresh, ids }) catch _ {}
        named = model.filter(it => ids.has(it.remark.id))
        if named.size < ids.size or named.any(it => it.is_button != named[0].is_button) { continue }
        for edit it in model {
          if ids.has(it.remark.id) { it.row = fresh }
        }
      }
      :separate(pick) => {
        review.separate("sample-{picks[pick]}")
        edit it = model.first_where(it => it.remark.number == picks[pick]) else continue
        it.row = fresh
      }
      :delete(pick) => {
        review.remove("sample-{picks[pick]}")
        model.retain(it => it.remark.number != picks[pick])
      }
      :move_to_button(pick) => {
        edit it = model.first_where(it => it.remark.number == picks[pick]) else continue
        element = "Checkout/Order/Form/Pay now button"
        _ = review.revise(catalog.screens, it.remark, Wording { ..it.remark.wording(), element })
        if not it.is_button { it.row = fresh }
        it.is_button = true
        it.remark.element = element
      }
      :resolve(pick, device) => {
        review.set_resolved("sample-{picks[pick]}", device, true)
        edit it = model.first_where(it => it.remark.number == picks[pick]) else continue
        if it.remark.status.on(device) == :open { it.remark.status.on(device) = :resolved }
      }
      :resolve_row(pick, device) => {
        join = review.join_of("sample-{picks[pick]}") else continue
        change =
          gather(catalog.screens, review, filter).first_where(it => it.join == join) else continue
        review.set_join_resolved(join, device, change.status().on(device) == :open)
        was_open = model.any(it => it.row == join.title and it.remark.status.on(device) == :open)
        for edit it in model {
          if it.row == join.title and it.remark.status.on(device) != :unaffected {
            it.remark.status.on(device) = if was_open { Status.resolved } else { Status.open }
          }
        }
      }
    }
  }

  expect review.remarks == model.map(it => it.remark)
  listed =
    by_component(gather(catalog.screens, review, filter)).flat_map(section => section.changes)
  expect listed.map(it => (it.join?.title, it.shown, it.left_out.size))
    == modeled_rows(model, filter)
}

// Each row's title, the remarks that it shows, and how many it leaves out.
fn modeled_rows(model: [Modeled], filter: Filter) -> List<(Text?, List<Remark>, Int)> {
  admitted = model.filter(it => filter.admits(it.remark))
  rows = admitted.group_by(it => it.row).values().sorted_by(row => {
    section = admitted.filter(it => it.is_button == row[0].is_button)
    (worst_of(section), not row[0].is_button, worst_of(row), row[0].remark.number)
  })

  rows.map(row => {
    size = model.count(it => it.row == row[0].row)
    (if size >= 2 { some(row[0].row) } else { none }, row.map(it => it.remark), size - row.size)
  })
}

fn worst_of(model: [Modeled]) -> Int { model.map(it => Int(it.remark.severity)).sorted()[0] }
