// Works out where each element of a screen is at some width. The drawing, the pointer and the pins
// all go by this one answer, so they can't disagree.
import ./device { Device, Width }
import ./geometry { Rect }
import ./measuring
import ./part { Arrangement }
import ./screen { Screen }

// `boxes` has an entry for each of the screen's elements, which is none if that one is hidden.
pub data Layout { device: Device, width: Int, height: Int, boxes: List<Rect?> }

// An element has no box just when it's hidden on the layout's device.
pub spec fn Layout.is_of(self, screen: Screen) -> Bool {
  @boxes.size == screen.elements.size and every i, element in screen.elements {
    (@boxes[i] is not none) == element.is_shown.on(@device)
  }
}

// Since `before`, boxes have been given to just the visible elements that `is_placed` accepts.
spec fn Layout.adds_to(self, before: Layout, screen: Screen, is_placed: fn(Int) -> Bool) -> Bool {
  @device == before.device
    and @width == before.width
    and @boxes.size == before.boxes.size
    and @boxes.size == screen.elements.size
    and every i, element in screen.elements {
      (@boxes[i] is not none)
        == (before.boxes[i] is not none or (is_placed(i) and element.is_shown.on(@device)))
    }
}

pub fn Layout.new(screen: Screen, width: Width) -> Layout {
  claim result.width == width and result.device == Device.at(width)
  claim result.is_of(screen)

  boxes = List<Rect?>.filled(screen.elements.size, none)
  var layout = Layout { device: Device.at(width), width, height: 0, boxes }
  if screen.elements[0].is_shown.on(layout.device) {
    layout.height = layout.place(screen, 0, 0, 0, width)
  }

  layout
}

// Puts an element at `x` and `y`, in the width that it's given, and returns its height.
fn Layout.place(edit self, screen: Screen, position: Int, x: Int, y: Int, room: Int) -> Int {
  proved require @boxes.size == screen.elements.size and screen.shows(position, @device)
  claim @adds_to(old self, screen, i => screen.contains(position, i))

  (width, height) = match screen.elements[position].content {
    :group(group) => (room, @place_children(screen, position, group, x, y, room))
    content => measuring.size(content, @device, room)
  }

  @boxes[position] = Rect { x, y, width, height }
  height
}

// An element's place in a line of its group.
type Slot { position: Int, width: Int }

spec fn positions(slots: [Slot]) -> [Int] { slots.map(slot => slot.position) }

spec fn is_in_a_slot(screen: Screen, slots: [Slot], inner: Int) -> Bool {
  any slot in slots {
    0 <= slot.position < screen.elements.size and screen.contains(slot.position, inner)
  }
}

// The slots are all visible and inside `parent`, and between them hold all that shows in it.
spec fn are_slots_of(screen: Screen, parent: Int, device: Device, slots: [Slot]) -> Bool {
  0 <= parent < screen.elements.size
    and (every slot in slots {
      parent < slot.position < screen.elements[parent].end and screen.shows(slot.position, device)
    })
    and every inner in parent + 1..screen.elements[parent].end {
      if screen.shows(inner, device) { is_in_a_slot(screen, slots, inner) }
    }
}

fn Layout.place_children(
  edit self,
  screen: Screen,
  parent: Int,
  group: Arrangement,
  x: Int,
  y: Int,
  room: Int,
) -> Int {
  proved require @boxes.size == screen.elements.size and screen.shows(parent, @device)
  claim @adds_to(old self, screen, i => i != parent and screen.contains(parent, i))

  padding = group.padding_x.on(@device)
  var bottom = y + group.padding_y
  dealt = lines(screen, parent, group, @device, room - 2 * padding)
  for i, line in dealt {
    invariant @adds_to(
      old self,
      screen,
      inner => is_in_a_slot(screen, dealt[..i].flat_map(it => it), inner),
    )

    if i > 0 { bottom += group.gap }
    bottom += @place_line(screen, line, group, x + padding, bottom)
  }

  bottom + group.padding_y - y
}

fn Layout.place_line(
  edit self,
  screen: Screen,
  line: [Slot],
  group: Arrangement,
  x: Int,
  y: Int,
) -> Int {
  proved require @boxes.size == screen.elements.size
  proved require every slot in line { screen.shows(slot.position, @device) }
  claim @adds_to(old self, screen, i => is_in_a_slot(screen, line, i))

  var left = x, heights = List<Int>()
  for slot in line {
    heights.push(@place(screen, slot.position, left, y, slot.width))
    left += slot.width + group.gap
  }

  height = heights.max() else 0
  if group.is_centered {
    for i, slot in line { @move_down(screen, slot.position, (height - heights[i]) / 2) }
  }

  height
}

fn Layout.move_down(edit self, screen: Screen, position: Int, distance: Int) {
  proved require @boxes.size == screen.elements.size
  claim @adds_to(old self, screen, _ => false)

  for inner in position..screen.elements[position].end {
    if edit @boxes[inner] is some(box) { box.y += distance }
  }
}

// Deals a group's visible children into lines, and gives each its width.
fn lines(
  screen: Screen,
  parent: Int,
  group: Arrangement,
  device: Device,
  room: Int,
) -> List<List<Slot>> {
  claim are_slots_of(screen, parent, device, result.flat_map(line => line))

  slots =
    natural_slots(screen, parent, device).map(slot => Slot { ..slot, width: min(slot.width, room) })
  match group.flow.on(device) {
    :stack => slots.map(slot => stacked(screen, slot, room))
    :row => [shared_out(screen, slots, room - group.gap * (slots.size - 1))]
    :wrap => wrapped(slots, group.gap, room)
    :grid(columns) => {
      width = (room - group.gap * (columns - 1)) / columns
      wrapped(slots.map(slot => Slot { ..slot, width }), group.gap, room)
    }
  }
}

fn stacked(screen: Screen, slot: Slot, room: Int) -> List<Slot> {
  if screen.elements[slot.position].sizing == :natural {
    [slot]
  } else {
    [Slot { ..slot, width: room }]
  }
}

fn shared_out(screen: Screen, slots: [Slot], room: Int) -> List<Slot> {
  claim positions(result) == positions(slots)

  shares = slots.sum(slot => share_of(screen, slot))
  spare = room - slots.filter(slot => share_of(screen, slot) == 0).sum(slot => slot.width)
  slots.map(slot => match share_of(screen, slot) {
    0 => slot
    share => Slot { ..slot, width: spare * share / shares }
  })
}

fn share_of(screen: Screen, slot: Slot) -> Int {
  if screen.elements[slot.position].sizing is :share(share) { share } else { 0 }
}

fn wrapped(slots: [Slot], gap: Int, room: Int) -> List<List<Slot>> {
  claim result.flat_map(line => line) == slots

  var rows = List<List<Slot>>(), used = 0
  for done, slot in slots {
    invariant rows.flat_map(line => line) == slots[..done]

    if rows.is_empty() or used + slot.width > room {
      rows.push([])
      used = 0
    }

    rows[rows.size - 1].push(slot)
    used += slot.width + gap
  }

  rows
}

fn natural_slots(screen: Screen, parent: Int, device: Device) -> List<Slot> {
  claim are_slots_of(screen, parent, device, result)

  shown = screen.children(parent).filter(child => screen.elements[child].is_shown.on(device))
  shown.map(position => Slot { position, width: natural_width(screen, position, device) })
}

// The width that an element would take if it had all the room that it wanted.
fn natural_width(screen: Screen, position: Int, device: Device) -> Int {
  element = screen.elements[position]
  if element.sizing is :fixed(width) { return width }
  :group(group) = element.content else return measuring.natural_width(element.content)
  widths = natural_slots(screen, position, device).map(slot => slot.width)
  inside = match group.flow.on(device) {
    :row | :wrap => widths.sum() + group.gap * (widths.size - 1)
    :stack | :grid(_) => widths.max() else 0
  }

  inside + 2 * group.padding_x.on(device)
}
