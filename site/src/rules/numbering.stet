// Numbers the remarks down the change list.
import ./changes { Filter, by_component, gather }
import ./review { Review }
import ./screen { Screen }

// Those that the filter hides come after the list's. Returns how many remarks got a new number.
pub fn renumber(edit review: Review, screens: [Screen], filter: Filter) -> Int {
  rows = by_component(gather(screens, review, filter)).flat_map(section => section.changes)
  review.renumber(rows.flat_map(row => row.shown).map(remark => remark.id))
}
