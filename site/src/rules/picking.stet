// Works out which element or group a click or a dragged box was meant for.
import ./geometry { Point, Rect }
import ./layout { Layout }
import ./screen { Screen }

fn is_under(layout: Layout, position: Int, point: Point) -> Bool {
  claim result
    == (layout.boxes[position] is some(box)
      and 0 <= point.x - box.x <= box.width
      and 0 <= point.y - box.y <= box.height)

  layout.boxes[position] is some(box) and box.has(point)
}

fn is_enclosed(layout: Layout, position: Int, dragged: Rect) -> Bool {
  // An element that's hidden, or sticks out by a pixel on any side, doesn't count.
  claim result
    == (layout.boxes[position] is some(box)
      and 0 <= box.x - dragged.x <= dragged.width - box.width
      and 0 <= box.y - dragged.y <= dragged.height - box.height)

  layout.boxes[position] is some(box) and dragged.encloses(box)
}

// A click picks the innermost visible element under it, since what's in a group comes after it.
pub fn at_point(layout: Layout, point: Point) -> Int? {
  claim (result is none) == every i in 0..layout.boxes.size { not is_under(layout, i, point) }
  claim if result is some(picked) {
    is_under(layout, picked, point)
      and every i in picked + 1..layout.boxes.size { not is_under(layout, i, point) }
  }

  for position in reverse 0..layout.boxes.size {
    if is_under(layout, position, point) { return position }
  }

  none
}

// The visible elements that are wholly inside a dragged box.
pub fn enclosed(layout: Layout, dragged: Rect) -> List<Int> {
  claim every i: Int {
    result.has(i) == (0 <= i < layout.boxes.size and is_enclosed(layout, i, dragged))
  }

  var found = List<Int>()
  for position in 0..layout.boxes.size {
    if is_enclosed(layout, position, dragged) { found.push(position) }
  }

  found
}

spec fn contains_all_enclosed(screen: Screen, layout: Layout, dragged: Rect, group: Int) -> Bool {
  every i in 0..layout.boxes.size {
    if is_enclosed(layout, i, dragged) { screen.contains(group, i) }
  }
}

// A dragged box picks the smallest group that contains everything it fully encloses. A lone element
// counts as a group of one.
pub fn in_box(screen: Screen, layout: Layout, dragged: Rect) -> Int? {
  require layout.boxes.size == screen.elements.size
  claim (result is none) == every i in 0..layout.boxes.size { not is_enclosed(layout, i, dragged) }
  claim if result is some(picked) { contains_all_enclosed(screen, layout, dragged, picked) }

  // Any other group that would do is one of those around the group that was picked.
  claim if result is some(picked) {
    every other in 0..screen.elements.size {
      if contains_all_enclosed(screen, layout, dragged, other) { screen.contains(other, picked) }
    }
  }

  // So it takes in nothing that another such group would leave out.
  claim if result is some(picked) {
    every other in 0..screen.elements.size {
      if contains_all_enclosed(screen, layout, dragged, other) {
        every i in 0..screen.elements.size {
          if screen.contains(picked, i) { screen.contains(other, i) }
        }
      }
    }
  }

  members = enclosed(layout, dragged)
  if members.is_empty() { return none }
  for group in reverse 1..screen.elements.size {
    if members.all(member => screen.contains(group, member)) { return group }
  }

  0
}
