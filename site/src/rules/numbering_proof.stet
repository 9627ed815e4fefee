// Why renumbering leaves the change list as it was. Numbers only break its ties, and the new ones
// rise down the list, so each tie goes the way that it did.
import ./changes { Change, Filter, Section, is_row_above, is_section_above }
import ./numbering {
  counts_from_one, is_same_list, is_same_remark, is_same_row, is_same_section, remarks_in,
  top_to_bottom,
}
import ./remark { Remark }
import ./review { Review }
import ./screen { Screen, component_of }
import ./sequences { all_pairs, line_up, pairs_in_pieces, same_keys }

// What `is_row_of` says, but remark by remark.
spec fn is_row_in(row: Change, screens: [Screen], review: Review, filter: Filter) -> Bool {
  opaque

  row.component == component_of(screens, row.shown[0].element)
    and all_pairs(row.shown, (a, b) => a.number < b.number)
    and every remark in row.shown { review.remarks.has(remark) and filter.admits(remark) }
    and match row.join {
      some(join) => review.joins.has(join)
        and every remark in row.shown { join.ids.has(remark.id) }
        and every remark in review.remarks {
          if join.ids.has(remark.id) and filter.admits(remark) { row.shown.has(remark) }
        }
      none => row.shown.size == 1 and review.joins.all(join => not join.ids.has(row.shown[0].id))
    }
}

pub spec fn is_section_of(
  section: Section,
  screens: [Screen],
  review: Review,
  filter: Filter,
) -> Bool {
  all_pairs(section.changes, (a, b) => is_row_above(a, b)) and every row in section.changes {
    is_row_in(row, screens, review, filter) and row.component == section.component
  }
}

// These are the change list's sections. Nothing ties, so only one order fits.
pub spec fn is_list_of(
  sections: [Section],
  screens: [Screen],
  review: Review,
  filter: Filter,
) -> Bool {
  all_pairs(sections, (a, b) => is_section_above(a, b) and a.component != b.component)
    and every section in sections { is_section_of(section, screens, review, filter) }
    and every remark in review.remarks {
      if filter.admits(remark) {
        any section in sections {
          any row in section.changes { row.shown.has(remark) }
        }
      }
    }
}

// The numbers that this review gives these remarks go up.
spec fn rise_in(review: Review, remarks: [Remark]) -> Bool {
  all_pairs(remarks, (a, b) => review.number_of(a.id) < review.number_of(b.id))
}

spec fn share_a_remark(a: Change, b: Change) -> Bool {
  any x in a.shown {
    any y in b.shown { x.id == y.id }
  }
}

pub proof fn sorted_rows_make_a_section(
  section: Section,
  rows: [Change],
  screens: [Screen],
  review: Review,
  filter: Filter,
) {
  require is_permutation(section.changes, rows.filter(row => row.component == section.component))
  require all_pairs(section.changes, (a, b) => not is_row_above(b, a))
  require every row in rows { row.is_row_of(screens, review, filter) }
  require every remark in review.remarks {
    rows.count(row => row.shown.has(remark)) == if filter.admits(remark) { 1 } else { 0 }
  }

  claim is_section_of(section, screens, review, filter)

  prove every row in rows { is_row_in(row, screens, review, filter) } by {
    gathered_row_is_sound(row, screens, review, filter)
  }

  prove every row in section.changes {
    review.remarks.has(row.shown[0]) and row.shown.has(row.shown[0])
  }
}

proof fn gathered_row_is_sound(row: Change, screens: [Screen], review: Review, filter: Filter) {
  require row.is_row_of(screens, review, filter)
  claim is_row_in(row, screens, review, filter)
}

pub proof fn each_is_listed_once(
  sections: [Section],
  screens: [Screen],
  review: Review,
  filter: Filter,
) {
  require is_list_of(sections, screens, review, filter)
  claim top_to_bottom(sections).all_distinct(remark => remark.id)
  claim every remark in top_to_bottom(sections) { review.remarks.has(remark) }

  // Two rows that share a remark would tie.
  prove every s in sections {
    every t in sections {
      every a in s.changes {
        every b in t.changes {
          if share_a_remark(a, b) {
            a.shown[0].number == b.shown[0].number
              and a.component == b.component
              and a.severity() == b.severity()
          }
        }
      }
    }
  } by {
    row_is_kept(a, b, screens, review, review, filter)
  }

  prove every section in sections {
    every row in section.changes {
      every remark in row.shown { review.remarks.has(remark) }
    }
  }

  prove every section in sections {
    every remark in remarks_in(section) { review.remarks.has(remark) }
  }

  prove every section in sections {
    all_pairs(section.changes, (a, b) => not share_a_remark(a, b))
  }

  prove every section in sections { all_pairs(remarks_in(section), (a, b) => a.id != b.id) } by {
    pairs_in_pieces(section.changes, row => row.shown, (a, b) => a.id != b.id)
  }

  pairs_in_pieces(sections, section => remarks_in(section), (a, b) => a.id != b.id)
}

proof fn row_is_kept(
  before: Change,
  after: Change,
  screens: [Screen],
  was: Review,
  now: Review,
  filter: Filter,
) {
  require now.differs_only_in_numbers(was) and rise_in(now, before.shown)
  require is_row_in(before, screens, was, filter) and is_row_in(after, screens, now, filter)
  require share_a_remark(before, after)
  claim is_same_row(before, after) and after.shown[0].number == now.number_of(before.shown[0].id)
  claim after.component == before.component and after.severity() == before.severity()

  prove after.join == before.join
  prove every remark in after.shown { now.number_of(remark.id) == remark.number }
  prove every a in was.remarks {
    every b in now.remarks {
      if is_same_remark(a, b) { filter.admits(a) == filter.admits(b) }
    }
  }

  prove every a in was.remarks {
    every b in now.remarks {
      if a.id == b.id { is_same_remark(a, b) }
    }
  }

  prove every a in was.remarks {
    every b in now.remarks {
      if is_same_remark(a, b) { before.shown.has(a) == after.shown.has(b) }
    }
  }

  line_up(before.shown, after.shown, (a, b) => is_same_remark(a, b))
}

proof fn section_is_kept(
  before: Section,
  after: Section,
  screens: [Screen],
  was: Review,
  now: Review,
  filter: Filter,
) {
  require now.differs_only_in_numbers(was) and rise_in(now, remarks_in(before))
  require is_section_of(before, screens, was, filter) and is_section_of(after, screens, now, filter)
  require every a in before.changes {
    any b in after.changes { share_a_remark(a, b) }
  }

  require every b in after.changes {
    any a in before.changes { share_a_remark(a, b) }
  }

  require before.component == after.component
  claim is_same_section(before, after)
  claim after.changes[0].severity() == before.changes[0].severity()

  pairs_in_pieces(
    before.changes,
    row => row.shown,
    (a, b) => now.number_of(a.id) < now.number_of(b.id),
  )
  prove all_pairs(
    before.changes,
    (a, b) => now.number_of(a.shown[0].id) < now.number_of(b.shown[0].id),
  )
  prove every a in before.changes {
    every b in after.changes {
      if share_a_remark(a, b) {
        is_same_row(a, b)
          and a.severity() == b.severity()
          and b.shown[0].number == now.number_of(a.shown[0].id)
      }
    }
  } by {
    row_is_kept(a, b, screens, was, now, filter)
  }

  line_up(
    before.changes,
    after.changes,
    (a, b) => is_same_row(a, b)
      and a.severity() == b.severity()
      and b.shown[0].number == now.number_of(a.shown[0].id),
  )
}

// A row of one review's list shares a remark with some row of the other's.
proof fn row_is_found(
  row: Change,
  sections: [Section],
  screens: [Screen],
  home: Review,
  other: Review,
  filter: Filter,
) {
  require home.differs_only_in_numbers(other) or other.differs_only_in_numbers(home)
  require is_row_in(row, screens, home, filter) and is_list_of(sections, screens, other, filter)
  claim any section in sections {
    any found in section.changes { share_a_remark(row, found) }
  }

  prove home.remarks.has(row.shown[0]) and filter.admits(row.shown[0])
}

pub proof fn list_is_kept(
  before: [Section],
  after: [Section],
  screens: [Screen],
  was: Review,
  now: Review,
  filter: Filter,
) {
  require now.differs_only_in_numbers(was)
  require is_list_of(before, screens, was, filter) and is_list_of(after, screens, now, filter)
  require every i, remark in top_to_bottom(before) { now.number_of(remark.id) == i + 1 }
  claim is_same_list(before, after)

  pairs_in_pieces(
    before,
    section => remarks_in(section),
    (a, b) => now.number_of(a.id) < now.number_of(b.id),
  )
  prove every section in before {
    every row in section.changes { rise_in(now, row.shown) }
  } by {
    pairs_in_pieces(
      section.changes,
      it => it.shown,
      (a, b) => now.number_of(a.id) < now.number_of(b.id),
    )
  }

  prove every s in before {
    every t in after {
      every a in s.changes {
        every b in t.changes {
          if share_a_remark(a, b) { s.component == t.component }
        }
      }
    }
  } by {
    row_is_kept(a, b, screens, was, now, filter)
  }

  prove every s in before {
    every a in s.changes {
      any t in after {
        any b in t.changes { share_a_remark(a, b) }
      }
    }
  } by {
    row_is_found(a, after, screens, was, now, filter)
  }

  prove every t in after {
    every b in t.changes {
      any s in before {
        any a in s.changes { share_a_remark(a, b) }
      }
    }
  } by {
    row_is_found(b, before, screens, now, was, filter)
  }

  prove every s in before {
    every t in after {
      if s.component == t.component {
        every a in s.changes {
          any b in t.changes { share_a_remark(a, b) }
        }
      }
    }
  }

  prove every s in before {
    every t in after {
      if s.component == t.component {
        every b in t.changes {
          any a in s.changes { share_a_remark(a, b) }
        }
      }
    }
  }

  prove every s in before {
    every t in after {
      if s.component == t.component {
        is_same_section(s, t) and s.changes[0].severity() == t.changes[0].severity()
      }
    }
  } by {
    section_is_kept(s, t, screens, was, now, filter)
  }

  line_up(before, after, (a, b) => a.component == b.component)
}

pub proof fn numbers_count_from_one(
  before: [Section],
  after: [Section],
  screens: [Screen],
  now: Review,
  filter: Filter,
) {
  require is_same_list(before, after) and is_list_of(after, screens, now, filter)
  require every i, remark in top_to_bottom(before) { now.number_of(remark.id) == i + 1 }
  claim counts_from_one(after)

  prove every i, section in before {
    identical(remarks_in(section).map(it => it.id), remarks_in(after[i]).map(it => it.id))
  } by {
    same_keys(section.changes, after[i].changes, row => row.shown, it => it.id)
  }

  same_keys(before, after, section => remarks_in(section), it => it.id)
  each_is_listed_once(after, screens, now, filter)
}
