// The language that mockups are written in. A part is a piece of content or a group of parts, and
// says how it's arranged on each device.
import ./component { Component }
import ./device { Device, PerDevice, everywhere, just }
import ./typesetting { Style }

pub type Flow = stack | row | wrap | grid(columns: Int)

// How a part gets its width. In a row, those that `share` divide what the others leave.
pub type Sizing = share(Int) | natural | fixed(Int)

pub type Surface = clear | paper | card | sand | forest
pub type Emphasis = solid | outline | faint

pub type Glyph =
  | logo
  | menu
  | heart
  | star
  | guests
  | lock
  | no_signal
  | flame
  | boat
  | paw
  | filters

pub type Scene = dawn | lake | dusk | snow | autumn | night

// `is_centered` lines up a row's parts by their middles, and not by their tops.
pub data Arrangement {
  flow: PerDevice<Flow>,
  gap: Int,
  padding_x: PerDevice<Int>,
  padding_y: Int,
  is_centered: Bool,
  surface: Surface,
}

pub type Content =
  | group(Arrangement)
  | text(Style, Text)
  | button(Emphasis, Text)
  | chip(Text, is_chosen: Bool)
  | field(label: Text, entry: Text)
  | icon(Glyph)
  | icon_label(Glyph, Style, Text)
  | photo(Scene, height: PerDevice<Int>)
  | map(height: PerDevice<Int>)

pub data Part {
  name: Text,
  content: Content,
  sizing: Sizing = :share(1),
  is_shown: PerDevice<Bool> = everywhere(true),
  component: Component? = none,
  children: List<Part> = [],
} where content is :group(_) or children.is_empty()

// `padding` is on all four sides, unless `padding_x` gives the left and the right their own.
pub fn group(
  name: Str,
  take children: List<Part>,
  flow: PerDevice<Flow> = everywhere(Flow.stack),
  gap: Int = 12,
  padding: Int = 0,
  padding_x: PerDevice<Int>? = none,
  is_centered: Bool = false,
  surface: Surface = :clear,
) -> Part {
  arrangement = Arrangement {
    flow,
    gap,
    padding_x: padding_x else everywhere(padding),
    padding_y: padding,
    is_centered,
    surface,
  }

  Part { name, content: :group(arrangement), children }
}

// A group whose parts are side by side on every device.
pub fn row(name: Str, take children: List<Part>, gap: Int = 12) -> Part {
  group(name, children, flow: everywhere(Flow.row), gap: gap, is_centered: true)
}

pub fn text(name: Str, style: Style, words: Str) -> Part {
  Part { name, content: :text(style, words), sizing: :natural }
}

pub fn Part.only_on(take self, devices: [Device]) -> Part {
  Part { ..self, is_shown: just(devices) }
}

pub fn Part.sized(take self, sizing: Sizing) -> Part { Part { ..self, sizing } }

pub fn Part.instance_of(take self, component: Component) -> Part { Part { ..self, component } }
