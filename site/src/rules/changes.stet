// The change list, which gathers remarks from every screen by the component that they're about.
// This file makes its rows. Its parts in changes/ say which remarks it shows, and in what order.
import ./component { Component }
import ./device { Device, PerDevice, per_device }
import ./joining { Join }
import ./remark { Remark, Severity, Status }
import ./review { Review }
import ./screen { Screen, component_of }

part changes/filter, changes/sections

// A row of the list. A plain one has one remark and no join. A joined one's remarks are `shown` or
// `left_out` by the filter, each in order of number.
pub data Change {
  component: Component,
  join: Join? = none,
  shown: List<Remark>,
  left_out: List<Remark> = [],
} where shown.size > 0

fn plain_row(screens: [Screen], remark: Remark) -> Change {
  claim result.component == component_of(screens, remark.element) and result.join is none
  claim result.shown == [remark] and result.left_out.is_empty()

  Change { component: component_of(screens, remark.element), shown: [remark] }
}

pub fn Change.severity(self) -> Severity {
  claim any remark in @shown { remark.severity == result }
  claim every remark in @shown { Int(result) <= Int(remark.severity) }

  worst = @shown.min_by(remark => Int(remark.severity)) else panic("a row shows a remark")
  worst.severity
}

// The ids of all its remarks, shown or not.
pub fn Change.ids(self) -> Set<Text> { Set.of((@shown + @left_out).map(remark => remark.id)) }

// It's open where any of its remarks is, shown or not, and unaffected where none has a tick.
pub fn Change.status(self) -> PerDevice<Status> {
  claim every device: Device {
    is_any_open = any remark in @shown + @left_out { remark.status.on(device) == :open }
    is_none_ticked = every remark in @shown + @left_out { remark.status.on(device) == :unaffected }
    (result.on(device) == :open) == is_any_open
      and (result.on(device) == :unaffected) == is_none_ticked
  }

  per_device(Device.phone, :tablet, :desktop).map(device => {
    statuses = (@shown + @left_out).map(remark => remark.status.on(device))
    if statuses.has(:open) {
      Status.open
    } else if statuses.has(:resolved) {
      Status.resolved
    } else {
      Status.unaffected
    }
  })
}

// As in "The filter leaves out 2 remarks."
pub fn Change.left_out_note(self) -> Text? {
  if @left_out.is_empty() { return none }
  "The filter leaves out {@left_out.size.with_noun("remark", "remarks")}."
}

// What the title starts as, when these rows are joined.
pub fn first_title(chosen: [Change]) -> Text {
  require chosen.size > 0

  for change in chosen {
    if change.join is some(join) { return join.title }
  }

  chosen[0].shown[0].text
}

// The rows that a filter leaves, in no particular order.
pub fn gather(screens: [Screen], review: Review, filter: Filter) -> List<Change> {
  // Each remark that the filter admits is in just one row, and no other is in any.
  claim every remark in review.remarks {
    rows_with(remark, result) == if filter.admits(remark) { 1 } else { 0 }
  }

  claim every change in result { change.is_row_of(screens, review, filter) }

  // No remark is listed under another component than its own.
  claim if review.joins_fit(screens) {
    every change in result {
      every remark in change.shown { component_of(screens, remark.element) == change.component }
    }
  }

  var rows = List<Change>()
  for done, join in review.joins {
    invariant every change in rows { change.is_row_of(screens, review, filter) }
    invariant every remark in review.remarks {
      is_done = any i in 0..done { review.joins[i].ids.has(remark.id) }
      rows_with(remark, rows) == if filter.admits(remark) and is_done { 1 } else { 0 }
    }

    shown = review.remarks.filter(remark => join.ids.has(remark.id) and filter.admits(remark))
    if shown.is_empty() { continue }
    left_out =
      review.remarks.filter(remark => join.ids.has(remark.id) and not filter.admits(remark))
    rows.push(Change { component: component_of(screens, shown[0].element), join, shown, left_out })
  }

  for done, remark in review.remarks {
    invariant every change in rows { change.is_row_of(screens, review, filter) }
    invariant every i, other in review.remarks {
      is_done = i < done or review.joins.any(join => join.ids.has(other.id))
      rows_with(other, rows) == if filter.admits(other) and is_done { 1 } else { 0 }
    }

    if filter.admits(remark) and review.join_of(remark.id) is none {
      rows.push(plain_row(screens, remark))
    }
  }

  rows
}

spec fn rows_with(remark: Remark, changes: [Change]) -> Int {
  changes.count(change => change.shown.has(remark))
}

pub spec fn Change.is_row_of(self, screens: [Screen], review: Review, filter: Filter) -> Bool {
  @component == component_of(screens, @shown[0].element) and match @join {
    some(join) => review.joins.has(join)
      and @shown
        == review.remarks.filter(remark => join.ids.has(remark.id) and filter.admits(remark))
      and @left_out
        == review.remarks.filter(remark => join.ids.has(remark.id) and not filter.admits(remark))
    none => @shown.size == 1
      and @left_out.is_empty()
      and review.remarks.has(@shown[0])
      and filter.admits(@shown[0])
      and review.joins.all(join => not join.ids.has(@shown[0].id))
  }
}
