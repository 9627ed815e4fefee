import json
import ../helpers { join_of, sample_with }
import ../mockups/catalog { screens }
import ../mockups/sample
import ./device { PerDevice }
import ./joining { Join }
import ./remark { Remark, Severity, Status }

// The number that each remark has in the sample, in order of the numbers that they have now.
fn origins(review: Review) -> Text {
  review.remarks.map(remark => remark.id.replace("sample-", "")).join(" ")
}

test "the remarks are numbered in the list's order, and a second time changes nothing" {
  var review = sample.first_review()
  expect renumber(edit review, screens, Filter {}) == 9
  expect origins(review) == "11 1 6 2 5 7 8 3 9 4 10"
  once = copy review
  expect renumber(edit review, screens, Filter {}) == 0 and review == once
}

test "what the filter hides comes after the list, in its old order, even from a joined row" {
  var review = sample_with([join_of("Quiet", [1, 6, 11])])
  expect renumber(edit review, screens, Filter { device: :desktop }) == 9
  expect origins(review) == "1 5 7 3 9 10 2 4 6 8 11"
}

// Two are about Button, and the last has left the mockups.
const elements: List<Text> = [
  "Checkout/Order/Form/Pay now button",
  "Search/Results/List/Show more button",
  "Home/Footer",
  "Home/Old banner",
]

type Pick = Int where 0 <= it < 4

// Those with the same `group` are joined, if they can be.
data Drawn {
  element: Pick,
  severity: Severity,
  status: PerDevice<Status>,
  group: Pick,
  follows_gap: Bool,
}

fn drawn_review(drawn: [Drawn]) -> Review {
  var review = Review()
  for i, it in drawn {
    if it.follows_gap {
      review.add(sample.first_review().remarks[0])
      review.remove("sample-1")
    }

    remark = Remark {
      id: "{i}",
      element: elements[it.element],
      author: "Ada",
      text: "Hm {i}",
      severity: it.severity,
      status: it.status,
    }

    if remark.is_complete() { review.add(remark) }
  }

  rows = review.remarks.group_by(remark => {
    it = drawn[remark.id.to_int() else panic("an id is a position")]
    (max(it.element, 1), it.group)
  })

  for _, row in rows {
    ids = Set.of(row.map(remark => remark.id))
    if review.can_join(screens, ids) { review.join(screens, Join { title: row[0].text, ids }) }
  }

  review
}

// Each row's section, title and shown ids, and how many remarks it leaves out.
fn outline(review: Review, filter: Filter) -> List<(Text, Text?, List<Text>, Int)> {
  by_component(gather(screens, review, filter)).flat_map(
    section => section.changes.map(
      row => (
        section.component.name,
        row.join?.title,
        row.shown.map(remark => remark.id),
        row.left_out.size,
      )
    )
  )
}

test "any review keeps its list, and changes only in its numbers" (
  drawn: List<Drawn>,
  filters: List<Filter>,
) {
  var review = drawn_review(drawn)
  for filter in filters {
    before = copy review
    count = renumber(edit review, screens, filter)
    expect outline(review, filter) == outline(before, filter)

    shown = outline(before, filter).flat_map(row => row.2)
    hidden = before.remarks.map(remark => remark.id).filter(id => not shown.has(id))
    expect review.remarks.map(remark => remark.id) == shown + hidden
    var changed = 0
    for i, after in review.remarks {
      was = before.remarks.first_where(remark => remark.id == after.id) else panic("it's new")
      expect after == Remark { ..was, number: i + 1 }
      if was.number != after.number { changed += 1 }
    }

    expect count == changed and review.last_number == review.remarks.size
    expect review.joins == before.joins and review.ever_deleted == before.ever_deleted
    expect json.try_decode<Review>(json.encode(review)) == review
  }
}
