// The change list, which gathers remarks from every screen by the component that they're about.
import ./component { Component }
import ./device { Device }
import ./remark { Remark }
import ./screen { Screen }

// `screen` and `element` are names for people to read.
pub data Change { remark: Remark, component: Component, screen: Text, element: Text }

pub fn Change.new(screens: [Screen], remark: Remark) -> Change {
  claim result.remark == remark

  // It has its element's component and names, from the first screen that has that element.
  claim match screens.first_where(screen => screen.has(remark.element)) {
    some(screen) => result.screen == screen.name() and any element in screen.elements {
      element.id == remark.element
        and result.component == element.component
        and result.element == element.name
    }
    none => result.component == :removed
  }

  for screen in screens {
    element = screen.element(remark.element) else continue
    return Change {
      remark,
      component: element.component,
      screen: screen.name(),
      element: element.name,
    }
  }

  Change { remark, component: :removed, screen: "Removed", element: remark.path() }
}

pub data Filter { device: Device? = none, has_resolved: Bool = false }

pub fn Filter.admits(self, remark: Remark) -> Bool {
  // Unless it's asked for more or less, the list has just the remarks that are open somewhere.
  claim if self == Filter {} { result == remark.is_open() }
  claim if self == Filter { has_resolved: true } { result }

  // A device's list has what's open there, and on request what's resolved there.
  claim if @device is some(device) {
    status = remark.status.on(device)
    result == (status == :open or (status == :resolved and @has_resolved))
  }

  match @device {
    none => @has_resolved or remark.is_open()
    some(device) => match remark.status.on(device) {
      :open => true
      :resolved => @has_resolved
      :unaffected => false
    }
  }
}

pub data Section { key component: Component, changes: List<Change> } where changes.size > 0

// A lower rank is more severe.
fn Change.rank(self) -> Int { Int(@remark.severity) }

fn Section.rank(self) -> Int { @changes[0].rank() }

// The changes to one component, from every screen, with the most severe first.
pub fn about(component: Component, changes: [Change]) -> List<Change> {
  claim is_permutation(result, changes.filter(change => change.component == component))
  claim every i in 1..result.size {
    Int(result[i - 1].remark.severity) <= Int(result[i].remark.severity)
  }

  changes.filter(change => change.component == component).sorted_by(change => change.rank())
}

// Alphabetical order, but with what has left the mockups at the end.
spec fn is_named_before(a: Component, b: Component) -> Bool {
  a != :removed and (b == :removed or a.label < b.label)
}

// The component with the most severe change comes first, and those that tie go by their names.
pub fn by_component(changes: [Change]) -> List<Section> {
  claim every section in result { section.changes == about(section.component, changes) }
  claim every i in 1..result.size {
    Int(result[i - 1].changes[0].remark.severity) <= Int(result[i].changes[0].remark.severity)
  }

  claim every i in 1..result.size {
    (earlier, later) = (result[i - 1], result[i])
    if earlier.changes[0].remark.severity == later.changes[0].remark.severity {
      is_named_before(earlier.component, later.component)
    }
  }

  // No change is left out, and no component is split between two sections.
  claim every change in changes {
    result.count(section => section.component == change.component) == 1
  }

  var sections = List<Section>()
  for done, component in Component.all {
    invariant every change in changes {
      sections.count(section => section.component == change.component)
        == if Int(change.component) < done { 1 } else { 0 }
    }

    invariant every j, later in sections {
      Int(later.component) < done
        and every i in 0..j { Int(sections[i].component) < Int(later.component) }
    }

    gathered = about(component, changes)
    if not gathered.is_empty() { sections.push(Section { component, changes: gathered }) }
  }

  proof components_are_in_order()
  sections.sorted_by(section => section.rank())
}

proof fn components_are_in_order() {
  claim every a: Component {
    every b: Component { is_named_before(a, b) == (Int(a) < Int(b)) }
  }
}

// Says what a list holds, as in "8 open changes to 6 components, on phone".
pub fn summary(sections: [Section], filter: Filter) -> Text {
  kind = if filter.has_resolved { "open or resolved" } else { "open" }
  count = sections.sum(section => section.changes.size).with_noun("{kind} change", "{kind} changes")
  components = sections.size.with_noun("component", "components")
  scope = if filter.device is some(device) { ", on {device.name}" } else { "" }
  "{count} to {components}{scope}"
}
