// The change list's order, of components and of the rows within each.
part of changes

pub data Section { key component: Component, changes: List<Change> } where changes.size > 0

// A lower rank is more severe.
fn Change.rank(self) -> Int { Int(@severity()) }

fn Section.rank(self) -> Int { @changes[0].rank() }

// The changes to one component, from every screen, with the most severe first. Those that tie go by
// the lowest number that they show.
fn about(component: Component, changes: [Change]) -> List<Change> {
  claim is_permutation(result, changes.filter(change => change.component == component))
  claim every j, later in result {
    every i in 0..j { not is_row_above(later, result[i]) }
  }

  changes
    .filter(change => change.component == component)
    .sorted_by(change => (change.rank(), change.shown[0].number))
}

// The component with the most severe change comes first, and those that tie go by their names.
pub fn by_component(changes: [Change]) -> List<Section> {
  claim every section in result {
    identical(section.changes, about(section.component, changes))
  }

  claim every j, later in result {
    every i in 0..j {
      is_section_above(result[i], later) and result[i].component != later.component
    }
  }

  claim every i in 1..result.size {
    (earlier, later) = (result[i - 1], result[i])
    if earlier.changes[0].severity() == later.changes[0].severity() {
      is_named_before(earlier.component, later.component)
    }
  }

  // No change is left out, and no component is split between two sections.
  claim every change in changes {
    result.count(section => section.component == change.component) == 1
  }

  // So each remark is in as many rows as before.
  claim every remark: Remark {
    result.sum(section => rows_with(remark, section.changes)) == rows_with(remark, changes)
  }

  var sections = List<Section>()
  for done, component in Component.all {
    invariant every remark: Remark {
      sections.sum(section => rows_with(remark, section.changes))
        == changes.count(change => Int(change.component) < done and change.shown.has(remark))
    }

    invariant every change in changes {
      sections.count(section => section.component == change.component)
        == if Int(change.component) < done { 1 } else { 0 }
    }

    invariant every j, later in sections {
      Int(later.component) < done
        and every i in 0..j { Int(sections[i].component) < Int(later.component) }
    }

    gathered = about(component, changes)
    if not gathered.is_empty() { sections.push(Section { component, changes: gathered }) }
  }

  proof components_are_in_order()
  sections.sorted_by(section => section.rank())
}

// Says what a list holds, as in "8 open changes to 6 components, on phone".
pub fn summary(sections: [Section], filter: Filter) -> Text {
  kind = if filter.has_resolved { "open or resolved" } else { "open" }
  count = sections.sum(section => section.changes.size).with_noun("{kind} change", "{kind} changes")
  components = sections.size.with_noun("component", "components")
  scope = if filter.device is some(device) { ", on {device.name}" } else { "" }
  "{count} to {components}{scope}"
}

// The order that the claims above ask for.
pub spec fn is_row_above(a: Change, b: Change) -> Bool {
  Int(a.severity()) < Int(b.severity())
    or (a.severity() == b.severity() and a.shown[0].number < b.shown[0].number)
}

pub spec fn is_section_above(a: Section, b: Section) -> Bool {
  (worst, other) = (a.changes[0].severity(), b.changes[0].severity())
  Int(worst) < Int(other) or (worst == other and Int(a.component) < Int(b.component))
}

// Alphabetical order, but with what has left the mockups at the end.
spec fn is_named_before(a: Component, b: Component) -> Bool {
  a != :removed and (b == :removed or a.label < b.label)
}

proof fn components_are_in_order() {
  claim every a: Component {
    every b: Component { is_named_before(a, b) == (Int(a) < Int(b)) }
  }
}
