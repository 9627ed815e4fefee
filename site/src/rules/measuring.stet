// The sizes of a mockup's content, apart from its groups.
import ./device { Device }
import ./part { Content }
import ./typesetting { Style }

pub const control_height = 46
pub const field_label_height = 26
const chip_height = 36
const icon_size = 40

// How far an icon's label is from the left of the icon.
pub fn label_indent(style: Style) -> Int { style.line_height + 4 }

pub fn natural_width(content: Content) -> Int {
  match content {
    :text(style, words) => style.width_of(words)
    :icon_label(_, style, label) => label_indent(style) + style.width_of(label)
    :button(_, label) => Style.strong.width_of(label) + 44
    :chip(label, _) => Style.caption.width_of(label) + 30
    :icon(_) => icon_size
    :field(_, _) | :photo(_, _) | :map(_) | :group(_) => 0
  }
}

// The width and height of some content that's given `room` across. Words take only the width that
// they need, so that a box which is dragged around them encloses them.
pub fn size(content: Content, device: Device, room: Int) -> (Int, Int) {
  match content {
    :text(style, words) => {
      lines = style.wrap(words, room)
      (lines.map(line => style.width_of(line)).max() else 0, lines.size * style.line_height)
    }
    :icon_label(_, style, _) => (natural_width(content), style.line_height)
    :button(_, _) => (room, control_height)
    :chip(_, _) => (room, chip_height)
    :icon(_) => (icon_size, icon_size)
    :field(_, _) => (room, field_label_height + control_height)
    :photo(_, height) | :map(height) => (room, height.on(device))
    :group(_) => panic("a group's size comes from its children")
  }
}
