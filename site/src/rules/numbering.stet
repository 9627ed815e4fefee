// Numbers the remarks down the change list.
import ./changes { Change, Filter, Section, by_component, gather }
import ./numbering_proof {
  each_is_listed_once, is_list_of, is_section_of, list_is_kept, numbers_count_from_one,
  sorted_rows_make_a_section,
}
import ./remark { Remark }
import ./review { Review }
import ./screen { Screen }

// Those that the filter hides come after the list's. Returns how many remarks got a new number.
pub fn renumber(edit review: Review, screens: [Screen], filter: Filter) -> Int {
  claim review.differs_only_in_numbers(old review)
  claim if (old review).joins_fit(screens) { review.joins_fit(screens) }

  claim result == review.remarks.count(remark => remark.number != (old review).number_of(remark.id))

  // With the hidden ones too, there's no gap, and the next number is the one after the highest.
  claim every i, remark in review.remarks { remark.number == i + 1 }
  claim review.last_number == review.remarks.size

  // The list has the same rows in the same order, and its numbers run from 1 with no gap.
  claim if list_of(screens, old review, filter) returns before
      and list_of(screens, review, filter) returns after {
    is_same_list(before, after) and counts_from_one(after)
  }

  sections = list_of(screens, review, filter)
  proof each_is_listed_once(sections, screens, review, filter)
  listed = sections.flat_map(section => section.changes.flat_map(row => row.shown))
  count = review.renumber(listed.map(remark => remark.id))
  prove every after: List<Section> {
    if is_list_of(after, screens, review, filter) {
      is_same_list(sections, after) and counts_from_one(after)
    }
  } by {
    list_is_kept(sections, after, screens, old review, review, filter)
    numbers_count_from_one(sections, after, screens, review, filter)
  }

  count
}

fn list_of(screens: [Screen], review: Review, filter: Filter) -> List<Section> {
  claim is_list_of(result, screens, review, filter)

  rows = gather(screens, review, filter)
  sections = by_component(rows)
  prove every section in sections { is_section_of(section, screens, review, filter) } by {
    sorted_rows_make_a_section(section, rows, screens, review, filter)
  }

  sections
}

pub spec fn remarks_in(section: Section) -> [Remark] { section.changes.flat_map(row => row.shown) }

pub spec fn top_to_bottom(sections: [Section]) -> [Remark] {
  sections.flat_map(section => remarks_in(section))
}

pub spec fn counts_from_one(sections: [Section]) -> Bool {
  every i, remark in top_to_bottom(sections) { remark.number == i + 1 }
}

pub spec fn is_same_remark(was: Remark, now: Remark) -> Bool {
  now == Remark { ..was, number: now.number }
}

pub spec fn is_same_row(was: Change, now: Change) -> Bool {
  now.join == was.join
    and now.shown.size == was.shown.size
    and every i, remark in was.shown { is_same_remark(remark, now.shown[i]) }
}

pub spec fn is_same_section(was: Section, now: Section) -> Bool {
  now.component == was.component
    and now.changes.size == was.changes.size
    and every i, row in was.changes { is_same_row(row, now.changes[i]) }
}

pub spec fn is_same_list(before: [Section], after: [Section]) -> Bool {
  after.size == before.size and every i, section in before { is_same_section(section, after[i]) }
}
