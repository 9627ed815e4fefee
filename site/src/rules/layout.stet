// Works out where each element of a screen is at some width. The drawing, the pointer and the pins
// all go by this one answer, so they can't disagree.
import ./device { Device, Width }
import ./geometry { Rect }
import ./measuring
import ./part { Arrangement }
import ./screen { Screen }

// `boxes` has an entry for each of the screen's elements, which is none if that one is hidden.
pub data Layout { device: Device, width: Int, height: Int, boxes: List<Rect?> }

pub fn Layout.new(screen: Screen, width: Width) -> Layout {
  boxes = List<Rect?>.filled(screen.elements.size, none)
  var layout = Layout { device: Device.at(width), width, height: 0, boxes }
  layout.height = layout.place(screen, 0, 0, 0, width)
  layout
}

// Puts an element at `x` and `y`, in the width that it's given, and returns its height.
fn Layout.place(edit self, screen: Screen, position: Int, x: Int, y: Int, room: Int) -> Int {
  (width, height) = match screen.elements[position].content {
    :group(group) => (room, @place_children(screen, position, group, x, y, room))
    content => measuring.size(content, @device, room)
  }

  @boxes[position] = Rect { x, y, width, height }
  height
}

// An element's place in a line of its group.
type Slot { position: Int, width: Int }

fn Layout.place_children(
  edit self,
  screen: Screen,
  parent: Int,
  group: Arrangement,
  x: Int,
  y: Int,
  room: Int,
) -> Int {
  padding = group.padding_x.on(@device)
  var bottom = y + group.padding_y
  for i, line in lines(screen, parent, group, @device, room - 2 * padding) {
    if i > 0 { bottom += group.gap }
    bottom += @place_line(screen, line, group, x + padding, bottom)
  }

  bottom + group.padding_y - y
}

fn Layout.place_line(
  edit self,
  screen: Screen,
  line: [Slot],
  group: Arrangement,
  x: Int,
  y: Int,
) -> Int {
  var left = x, heights = List<Int>()
  for slot in line {
    heights.push(@place(screen, slot.position, left, y, slot.width))
    left += slot.width + group.gap
  }

  height = heights.max() else 0
  if group.is_centered {
    for i, slot in line { @move_down(screen, slot.position, (height - heights[i]) / 2) }
  }

  height
}

fn Layout.move_down(edit self, screen: Screen, position: Int, distance: Int) {
  for inner in position..screen.elements[position].end {
    if edit @boxes[inner] is some(box) { box.y += distance }
  }
}

// Deals a group's visible children into lines, and gives each its width.
fn lines(
  screen: Screen,
  parent: Int,
  group: Arrangement,
  device: Device,
  room: Int,
) -> List<List<Slot>> {
  slots =
    natural_slots(screen, parent, device).map(slot => Slot { ..slot, width: min(slot.width, room) })
  match group.flow.on(device) {
    :stack => slots.map(slot => stacked(screen, slot, room))
    :row => [shared_out(screen, slots, room - group.gap * (slots.size - 1))]
    :wrap => wrapped(slots, group.gap, room)
    :grid(columns) => {
      width = (room - group.gap * (columns - 1)) / columns
      wrapped(slots.map(slot => Slot { ..slot, width }), group.gap, room)
    }
  }
}

fn stacked(screen: Screen, slot: Slot, room: Int) -> List<Slot> {
  if screen.elements[slot.position].sizing == :natural {
    [slot]
  } else {
    [Slot { ..slot, width: room }]
  }
}

fn shared_out(screen: Screen, slots: [Slot], room: Int) -> List<Slot> {
  shares = slots.sum(slot => share_of(screen, slot))
  spare = room - slots.filter(slot => share_of(screen, slot) == 0).sum(slot => slot.width)
  slots.map(slot => match share_of(screen, slot) {
    0 => slot
    share => Slot { ..slot, width: spare * share / shares }
  })
}

fn share_of(screen: Screen, slot: Slot) -> Int {
  if screen.elements[slot.position].sizing is :share(share) { share } else { 0 }
}

fn wrapped(slots: [Slot], gap: Int, room: Int) -> List<List<Slot>> {
  var rows = List<List<Slot>>(), used = 0
  for slot in slots {
    if rows.is_empty() or used + slot.width > room {
      rows.push([])
      used = 0
    }

    rows[rows.size - 1].push(slot)
    used += slot.width + gap
  }

  rows
}

fn natural_slots(screen: Screen, parent: Int, device: Device) -> List<Slot> {
  shown = screen.children(parent).filter(child => screen.elements[child].is_shown.on(device))
  shown.map(position => Slot { position, width: natural_width(screen, position, device) })
}

// The width that an element would take if it had all the room that it wanted.
fn natural_width(screen: Screen, position: Int, device: Device) -> Int {
  element = screen.elements[position]
  if element.sizing is :fixed(width) { return width }
  :group(group) = element.content else return measuring.natural_width(element.content)
  widths = natural_slots(screen, position, device).map(slot => slot.width)
  inside = match group.flow.on(device) {
    :row | :wrap => widths.sum() + group.gap * (widths.size - 1)
    :stack | :grid(_) => widths.max() else 0
  }

  inside + 2 * group.padding_x.on(device)
}
