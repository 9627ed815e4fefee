// A mockup, flattened into a list in which each group is followed by all that's inside it. An
// element is known by its position there, and the first is the whole screen.
import ./component { Component }
import ./device { Device, PerDevice, per_device }
import ./part { Content, Part, Sizing, Surface }

// - `id` is the path of names down to the element, such as "Home/Header/Logo".
// - `end` is the position that follows the last thing inside it.
// - `is_shown` is false wherever a group around it is hidden, too.
// - `component` is the nearest one that it is, or is inside, and `backdrop` is the nearest surface.
pub data Element {
  key id: Text,
  name: Text,
  end: Int,
  content: Content,
  sizing: Sizing,
  is_shown: PerDevice<Bool>,
  component: Component,
  backdrop: Surface,
}

pub fn Element.hidden_on(self) -> List<Device> {
  Device.all.filter(device => not @is_shown.on(device))
}

pub type Screen { pub readonly elements: List<Element> }
  where elements.size > 0 and elements[0].end == elements.size

pub fn Screen.new(root: Part, component: Component) -> Screen {
  var elements = List<Element>()
  flatten(
    root,
    Inherited { id_prefix: "", is_shown: root.is_shown, component, backdrop: :paper },
    edit elements,
  )
  Screen { elements }
}

// What a group passes down to its parts.
type Inherited {
  id_prefix: Text,
  is_shown: PerDevice<Bool>,
  component: Component,
  backdrop: Surface,
}

fn flatten(part: Part, inherited: Inherited, edit elements: List<Element>) {
  id = inherited.id_prefix + part.name
  is_shown = both(inherited.is_shown, part.is_shown)
  component = part.component else inherited.component
  backdrop = match part.content {
    :group(group) if group.surface != :clear => group.surface
    else => inherited.backdrop
  }

  position = elements.size
  elements.push(Element {
    id,
    name: part.name,
    end: 0,
    content: part.content,
    sizing: part.sizing,
    is_shown,
    component,
    backdrop,
  })

  passed_down = Inherited { id_prefix: "{id}/", is_shown, component, backdrop }
  for child in part.children { flatten(child, passed_down, edit elements) }
  elements[position].end = elements.size
}

fn both(a: PerDevice<Bool>, b: PerDevice<Bool>) -> PerDevice<Bool> {
  per_device(a.phone and b.phone, a.tablet and b.tablet, a.desktop and b.desktop)
}

pub fn Screen.name(self) -> Str { @elements[0].name }

pub spec fn Screen.has(self, id: Str) -> Bool { @elements.any(element => element.id == id) }

pub fn Screen.position_of(self, id: Str) -> Int? {
  claim (result is none) == @elements.all(element => element.id != id)
  claim if result is some(position) { @elements[position].id == id }

  try @elements.find_where(element => element.id == id)
}

pub fn Screen.element(self, id: Str) -> Element? { @elements[try @position_of(id)] }

// Whether `inner` is `outer` itself, or is somewhere inside it.
pub fn Screen.contains(self, outer: Int, inner: Int) -> Bool {
  outer <= inner < @elements[outer].end
}

pub fn Screen.children(self, parent: Int) -> List<Int> {
  var children = List<Int>(), next = parent + 1
  while next < @elements[parent].end {
    children.push(next)
    next = @elements[next].end
  }

  children
}

// The groups around an element, from the whole screen inward, and then the element itself.
pub fn Screen.path_to(self, position: Int) -> List<Element> {
  @elements[..position + 1].filter(element => position < element.end)
}
