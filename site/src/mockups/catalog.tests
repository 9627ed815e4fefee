import random
import ../rules/device { Width }
import ../rules/geometry { Point, Rect }
import ../rules/layout { Layout }
import ../rules/picking

fn faults(screen: Screen, width: Width) -> List<Text> {
  layout = Layout(screen, width)
  var found = List<Text>()
  for position, element in screen.elements {
    if element.is_shown.on(layout.device) == (layout.boxes[position] is none) {
      found.push("{element.id} is wrongly shown or hidden")
    }

    box = layout.boxes[position] else continue
    if box.width <= 0 or box.height <= 0 { found.push("{element.id} is empty") }
    children = screen.children(position).filter_map(child => layout.boxes[child])
    for i, child in children {
      if not box.encloses(child) { found.push("{element.id} overflows") }
      if children[..i].any(other => child.overlaps(other)) {
        found.push("{element.id} has an overlap")
      }
    }
  }

  found
}

test "at every width, each element is inside its group and clear of its neighbors" {
  set_time_limit(120s)
  screen = screens[each(0..screens.size)]
  for width in device.min_width..=device.max_width { expect faults(screen, width) == [] }
}

test "no two elements have the same id" {
  ids = screens.flat_map(screen => screen.elements.map(element => element.id))
  expect Set.of(ids).size == ids.size
}

// A plain model of the rule, which goes by the elements' ids alone.
fn longest_shared_path(screen: Screen, layout: Layout, dragged: Rect) -> Text? {
  var enclosed = List<Text>()
  for position, element in screen.elements {
    box = layout.boxes[position] else continue
    corners = [Point { x: box.x, y: box.y }, Point { x: box.right(), y: box.bottom() }]
    if corners.all(corner => dragged.has(corner)) { enclosed.push("{element.id}/") }
  }

  if enclosed.is_empty() { return none }
  ids = screen.elements.map(element => element.id)
  ids.filter(id => enclosed.all(path => path.starts_with("{id}/"))).max_by(id => id.size)
}

test "a dragged box picks the longest path that all it encloses share" (width: Width, seed: u32) {
  var generator = random.new(seed)
  for screen in screens {
    layout = Layout(screen, width)
    corners =
      List.filled_by(2, _ => Point { x: generator.below(width), y: generator.below(layout.height) })
    dragged = Rect.between(corners[0], corners[1])
    picked = picking.in_box(screen, layout, dragged).map(position => screen.elements[position].id)
    expect picked == longest_shared_path(screen, layout, dragged)
  }
}
