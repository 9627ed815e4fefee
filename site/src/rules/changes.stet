// The change list, which gathers remarks from every screen by the component that they're about.
import ./component { Component }
import ./device { Device, PerDevice, per_device }
import ./joining { Join }
import ./remark { Remark, Severity, Status }
import ./review { Review }
import ./screen { Screen, component_of, locate }

// Where a remark is pinned, in names for people to read.
pub data Place { screen: Text, element: Text }

pub fn Place.new(screens: [Screen], remark: Remark) -> Place {
  // The names are from the first screen that has its element.
  claim if screens.first_where(screen => screen.has(remark.element)) is some(screen) {
    result.screen == screen.name() and any element in screen.elements {
      element.id == remark.element and result.element == element.name
    }
  }

  found = locate(screens, remark.element)
    else return Place { screen: "Removed", element: remark.path() }
  screen = screens[found.screen_number]
  Place { screen: screen.name(), element: screen.elements[found.position].name }
}

pub data Filter { device: Device? = none, has_resolved: Bool = false }

pub fn Filter.admits(self, remark: Remark) -> Bool {
  // Unless it's asked for more or less, the list has just the remarks that are open somewhere.
  claim if self == Filter {} { result == remark.is_open() }
  claim if self == Filter { has_resolved: true } { result }

  // A device's list has what's open there, and on request what's resolved there.
  claim if @device is some(device) {
    status = remark.status.on(device)
    result == (status == :open or (status == :resolved and @has_resolved))
  }

  match @device {
    none => @has_resolved or remark.is_open()
    some(device) => match remark.status.on(device) {
      :open => true
      :resolved => @has_resolved
      :unaffected => false
    }
  }
}

// A row of the list. A plain one has one remark and no join. A joined one's remarks are `shown` or
// `left_out` by the filter, each in order of number.
pub data Change {
  component: Component,
  join: Join? = none,
  shown: List<Remark>,
  left_out: List<Remark> = [],
} where shown.size > 0

pub fn plain(screens: [Screen], remark: Remark) -> Change {
  claim result.component == component_of(screens, remark.element) and result.join is none
  claim result.shown == [remark] and result.left_out.is_empty()

  Change { component: component_of(screens, remark.element), shown: [remark] }
}

pub fn Change.severity(self) -> Severity {
  claim any remark in @shown { remark.severity == result }
  claim every remark in @shown { Int(result) <= Int(remark.severity) }

  worst = @shown.min_by(remark => Int(remark.severity)) else panic("a row shows a remark")
  worst.severity
}

// The ids of all its remarks, shown or not.
pub fn Change.ids(self) -> Set<Text> { Set.of((@shown + @left_out).map(remark => remark.id)) }

// It's open where any of its remarks is, shown or not, and unaffected where none has a tick.
pub fn Change.status(self) -> PerDevice<Status> {
  claim every device: Device {
    is_any_open = any remark in @shown + @left_out { remark.status.on(device) == :open }
    is_none_ticked = every remark in @shown + @left_out { remark.status.on(device) == :unaffected }
    (result.on(device) == :open) == is_any_open
      and (result.on(device) == :unaffected) == is_none_ticked
  }

  per_device(Device.phone, :tablet, :desktop).map(device => {
    statuses = (@shown + @left_out).map(remark => remark.status.on(device))
    if statuses.has(:open) {
      Status.open
    } else if statuses.has(:resolved) {
      Status.resolved
    } else {
      Status.unaffected
    }
  })
}

// What the title starts as, when these rows are joined.
pub fn first_title(chosen: [Change]) -> Text {
  require chosen.size > 0

  for change in chosen {
    if change.join is some(join) { return join.title }
  }

  chosen[0].shown[0].text
}

// As in "The filter leaves out 2 remarks."
pub fn Change.left_out_note(self) -> Text? {
  if @left_out.is_empty() { return none }
  "The filter leaves out {@left_out.size.with_noun("remark", "remarks")}."
}

// The rows that a filter leaves, in no particular order.
pub fn gather(screens: [Screen], review: Review, filter: Filter) -> List<Change> {
  // Each remark that the filter admits is in just one row, and no other is in any.
  claim every remark in review.remarks {
    rows_with(remark, result) == if filter.admits(remark) { 1 } else { 0 }
  }

  claim every change in result { change.is_row_of(screens, review, filter) }

  // No remark is listed under another component than its own.
  claim if review.joins_fit(screens) {
    every change in result {
      every remark in change.shown { component_of(screens, remark.element) == change.component }
    }
  }

  var rows = List<Change>()
  for done, join in review.joins {
    invariant every change in rows { change.is_row_of(screens, review, filter) }
    invariant every remark in review.remarks {
      is_done = any i in 0..done { review.joins[i].ids.has(remark.id) }
      rows_with(remark, rows) == if filter.admits(remark) and is_done { 1 } else { 0 }
    }

    shown = review.remarks.filter(remark => join.ids.has(remark.id) and filter.admits(remark))
    if shown.is_empty() { continue }
    left_out =
      review.remarks.filter(remark => join.ids.has(remark.id) and not filter.admits(remark))
    rows.push(Change { component: component_of(screens, shown[0].element), join, shown, left_out })
  }

  for done, remark in review.remarks {
    invariant every change in rows { change.is_row_of(screens, review, filter) }
    invariant every i, other in review.remarks {
      is_done = i < done or review.joins.any(join => join.ids.has(other.id))
      rows_with(other, rows) == if filter.admits(other) and is_done { 1 } else { 0 }
    }

    if filter.admits(remark) and review.join_of(remark.id) is none {
      rows.push(plain(screens, remark))
    }
  }

  rows
}

spec fn rows_with(remark: Remark, changes: [Change]) -> Int {
  changes.count(change => change.shown.has(remark))
}

pub spec fn Change.is_row_of(self, screens: [Screen], review: Review, filter: Filter) -> Bool {
  @component == component_of(screens, @shown[0].element) and match @join {
    some(join) => review.joins.has(join)
      and @shown
        == review.remarks.filter(remark => join.ids.has(remark.id) and filter.admits(remark))
      and @left_out
        == review.remarks.filter(remark => join.ids.has(remark.id) and not filter.admits(remark))
    none => @shown.size == 1
      and @left_out.is_empty()
      and review.remarks.has(@shown[0])
      and filter.admits(@shown[0])
      and review.joins.all(join => not join.ids.has(@shown[0].id))
  }
}

pub data Section { key component: Component, changes: List<Change> } where changes.size > 0

// A lower rank is more severe.
fn Change.rank(self) -> Int { Int(@severity()) }

fn Section.rank(self) -> Int { @changes[0].rank() }

pub spec fn is_row_above(a: Change, b: Change) -> Bool {
  Int(a.severity()) < Int(b.severity())
    or (a.severity() == b.severity() and a.shown[0].number < b.shown[0].number)
}

pub spec fn is_section_above(a: Section, b: Section) -> Bool {
  (worst, other) = (a.changes[0].severity(), b.changes[0].severity())
  Int(worst) < Int(other) or (worst == other and Int(a.component) < Int(b.component))
}

// The changes to one component, from every screen, with the most severe first. Those that tie go by
// the lowest number that they show.
pub fn about(component: Component, changes: [Change]) -> List<Change> {
  claim is_permutation(result, changes.filter(change => change.component == component))
  claim every j, later in result {
    every i in 0..j { not is_row_above(later, result[i]) }
  }

  changes
    .filter(change => change.component == component)
    .sorted_by(change => (change.rank(), change.shown[0].number))
}

// Alphabetical order, but with what has left the mockups at the end.
spec fn is_named_before(a: Component, b: Component) -> Bool {
  a != :removed and (b == :removed or a.label < b.label)
}

// The component with the most severe change comes first, and those that tie go by their names.
pub fn by_component(changes: [Change]) -> List<Section> {
  claim every section in result {
    identical(section.changes, about(section.component, changes))
  }

  claim every j, later in result {
    every i in 0..j {
      is_section_above(result[i], later) and result[i].component != later.component
    }
  }

  claim every i in 1..result.size {
    (earlier, later) = (result[i - 1], result[i])
    if earlier.changes[0].severity() == later.changes[0].severity() {
      is_named_before(earlier.component, later.component)
    }
  }

  // No change is left out, and no component is split between two sections.
  claim every change in changes {
    result.count(section => section.component == change.component) == 1
  }

  // So each remark is in as many rows as before.
  claim every remark: Remark {
    result.sum(section => rows_with(remark, section.changes)) == rows_with(remark, changes)
  }

  var sections = List<Section>()
  for done, component in Component.all {
    invariant every remark: Remark {
      sections.sum(section => rows_with(remark, section.changes))
        == changes.count(change => Int(change.component) < done and change.shown.has(remark))
    }

    invariant every change in changes {
      sections.count(section => section.component == change.component)
        == if Int(change.component) < done { 1 } else { 0 }
    }

    invariant every j, later in sections {
      Int(later.component) < done
        and every i in 0..j { Int(sections[i].component) < Int(later.component) }
    }

    gathered = about(component, changes)
    if not gathered.is_empty() { sections.push(Section { component, changes: gathered }) }
  }

  proof components_are_in_order()
  sections.sorted_by(section => section.rank())
}

proof fn components_are_in_order() {
  claim every a: Component {
    every b: Component { is_named_before(a, b) == (Int(a) < Int(b)) }
  }
}

// Says what a list holds, as in "8 open changes to 6 components, on phone".
pub fn summary(sections: [Section], filter: Filter) -> Text {
  kind = if filter.has_resolved { "open or resolved" } else { "open" }
  count = sections.sum(section => section.changes.size).with_noun("{kind} change", "{kind} changes")
  components = sections.size.with_noun("component", "components")
  scope = if filter.device is some(device) { ", on {device.name}" } else { "" }
  "{count} to {components}{scope}"
}
