// A mockup, flattened into a list in which each group is followed by all that's inside it. An
// element is known by its position there, and the first is the whole screen.
import ./component { Component }
import ./device { Device, PerDevice, per_device }
import ./part { Content, Part, Sizing, Surface }

// - `id` is the path of names down to the element, such as "Home/Header/Logo".
// - `end` is the position that follows the last thing inside it.
// - `is_shown` is false wherever a group around it is hidden, too.
// - `component` is the nearest one that it is, or is inside, and `backdrop` is the nearest surface.
pub data Element {
  key id: Text,
  name: Text,
  end: Int,
  content: Content,
  sizing: Sizing,
  is_shown: PerDevice<Bool>,
  component: Component,
  backdrop: Surface,
}

pub fn Element.hidden_on(self) -> List<Device> {
  Device.all.filter(device => not @is_shown.on(device))
}

pub type Screen { pub readonly elements: List<Element> }
  where elements.size > 0 and elements[0].end == elements.size
  claim is_nested_from(@elements, 0)

// Groups never straddle each other, only a group has anything inside it, and hiding one hides all
// that's in it.
spec fn is_nested_from(elements: [Element], start: Int) -> Bool {
  require start >= 0

  every at in start..elements.size {
    outer = elements[at]
    at < outer.end <= elements.size
      and (outer.content is :group(_) or outer.end == at + 1)
      and every inner in at..outer.end {
        elements[inner].end <= outer.end
          and shows_only_with(elements[inner].is_shown, outer.is_shown)
      }
  }
}

spec fn shows_only_with(inner: PerDevice<Bool>, outer: PerDevice<Bool>) -> Bool {
  (outer.phone or not inner.phone)
    and (outer.tablet or not inner.tablet)
    and (outer.desktop or not inner.desktop)
}

// A part of a design, with what it gets from the groups around it.
spec data Entry {
  part: Part,
  id: [u8],
  is_shown: PerDevice<Bool>,
  component: Component,
  parts_inside: Int,
}

// A part, and then all that's inside it. The other parameters describe the group that it's in.
spec fn outline(part: Part, prefix: [u8], shown: PerDevice<Bool>, around: Component) -> [Entry] {
  id = prefix + part.name.bytes
  own = part.is_shown
  is_shown = per_device(
    shown.phone and own.phone,
    shown.tablet and own.tablet,
    shown.desktop and own.desktop,
  )
  component = part.component else around
  inside = part.children.flat_map(child => outline(child, id + "/".bytes, is_shown, component))
  [Entry { part, id, is_shown, component, parts_inside: inside.size }] + inside
}

spec fn Element.stands_for(self, entry: Entry, position: Int) -> Bool {
  @end == position + 1 + entry.parts_inside
    and @id.bytes == entry.id
    and @is_shown == entry.is_shown
    and @component == entry.component
    and @name == entry.part.name
    and @content == entry.part.content
    and @sizing == entry.part.sizing
}

spec fn follows_from(elements: [Element], start: Int, entries: [Entry]) -> Bool {
  require start >= 0

  elements.size == start + entries.size
    and every at in start..elements.size { elements[at].stands_for(entries[at - start], at) }
}

pub fn Screen.new(root: Part, component: Component) -> Screen {
  // There's an element for each part, in order, and a group holds just what it does in the design.
  claim follows_from(result.elements, 0, outline(root, [], root.is_shown, component))
  claim every outer, entry in outline(root, [], root.is_shown, component) {
    every inner: Int {
      result.contains(outer, inner) == (outer <= inner <= outer + entry.parts_inside)
    }
  }

  var elements = List<Element>()
  flatten(
    root,
    Inherited { id_prefix: "", is_shown: root.is_shown, component, backdrop: :paper },
    edit elements,
  )
  Screen { elements }
}

// What a group passes down to its parts.
type Inherited {
  id_prefix: Text,
  is_shown: PerDevice<Bool>,
  component: Component,
  backdrop: Surface,
}

fn flatten(part: Part, inherited: Inherited, edit elements: List<Element>) {
  claim elements.size > old elements.size
  claim every at in 0..old elements.size { identical(elements[at], (old elements)[at]) }
  claim is_nested_from(elements, old elements.size)
  claim every at in old elements.size..elements.size {
    shows_only_with(elements[at].is_shown, inherited.is_shown)
  }

  claim follows_from(
    elements,
    old elements.size,
    outline(part, inherited.id_prefix.bytes, inherited.is_shown, inherited.component),
  )

  id = inherited.id_prefix + part.name
  is_shown = both(inherited.is_shown, part.is_shown)
  component = part.component else inherited.component
  backdrop = match part.content {
    :group(group) if group.surface != :clear => group.surface
    else => inherited.backdrop
  }

  position = elements.size
  elements.push(Element {
    id,
    name: part.name,
    end: 0,
    content: part.content,
    sizing: part.sizing,
    is_shown,
    component,
    backdrop,
  })

  passed_down = Inherited { id_prefix: "{id}/", is_shown, component, backdrop }
  for child in part.children { flatten(child, passed_down, edit elements) }
  elements[position].end = elements.size
}

fn both(a: PerDevice<Bool>, b: PerDevice<Bool>) -> PerDevice<Bool> {
  per_device(a.phone and b.phone, a.tablet and b.tablet, a.desktop and b.desktop)
}

pub fn Screen.name(self) -> Str { @elements[0].name }

pub spec fn Screen.has(self, id: Str) -> Bool { @elements.any(element => element.id == id) }

pub spec fn Screen.shows(self, position: Int, device: Device) -> Bool {
  0 <= position < @elements.size and @elements[position].is_shown.on(device)
}

pub fn Screen.position_of(self, id: Str) -> Int? {
  claim (result is none) == @elements.all(element => element.id != id)
  claim if result is some(position) { @elements[position].id == id }

  try @elements.find_where(element => element.id == id)
}

pub fn Screen.element(self, id: Str) -> Element? { @elements[try @position_of(id)] }

// Whether `inner` is `outer` itself, or is somewhere inside it.
pub fn Screen.contains(self, outer: Int, inner: Int) -> Bool {
  outer <= inner < @elements[outer].end
}

pub fn Screen.children(self, parent: Int) -> List<Int> {
  claim every child in result { parent < child < @elements[parent].end }
  claim every inner in parent + 1..@elements[parent].end {
    any child in result { @contains(child, inner) }
  }

  var children = List<Int>(), next = parent + 1
  while next < @elements[parent].end {
    children.push(next)
    next = @elements[next].end
  }

  children
}

// The groups around an element, from the whole screen inward, and then the element itself.
pub fn Screen.path_to(self, position: Int) -> List<Element> {
  require 0 <= position < @elements.size

  // So the form can only widen a remark to a group that has its element.
  claim result.last() == @elements[position]
  claim every group in result {
    any outer in 0..@elements.size { @elements[outer] == group and @contains(outer, position) }
  }

  @elements[..position + 1].filter(element => position < element.end)
}

// Where an element is, among several screens.
pub data Location { screen_number: Int, position: Int }

// Finds an element on the first screen that has it. A review from another version may name one that
// none has.
pub fn locate(screens: [Screen], id: Str) -> Location? {
  claim result?.screen_number == screens.find_where(screen => screen.has(id))
  claim if result is some(found) {
    screens[found.screen_number].elements[found.position].id == id
  }

  for screen_number, screen in screens {
    if screen.position_of(id) is some(position) { return Location { screen_number, position } }
  }

  none
}

// An element's component, by the first screen that has it.
pub fn component_of(screens: [Screen], id: Str) -> Component {
  claim match screens.first_where(screen => screen.has(id)) {
    some(screen) => any element in screen.elements {
      element.id == id and result == element.component
    }
    none => result == :removed
  }

  found = locate(screens, id) else return :removed
  screens[found.screen_number].elements[found.position].component
}
