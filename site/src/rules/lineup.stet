// Layouts stand side by side as frames, with their tops level. Here, points and boxes are measured
// from the first frame's top left corner, so it doesn't matter over which one a drag began.
import ./geometry { Point, Rect }
import ./layout { Layout }
import ./picking
import ./screen { Screen }

// The space between two frames, in the mockup's pixels.
pub const gap = 64

pub fn left_of(layouts: [Layout], frame: Int) -> Int {
  layouts[..frame].sum(layout => layout.width + gap)
}

// A box as it's measured from one frame's own corner.
pub fn seen_from(layouts: [Layout], frame: Int, box: Rect) -> Rect {
  Rect { ..box, x: box.x - left_of(layouts, frame) }
}

// An element, by its position in the screen, and the frame in which it was pointed at.
pub data Pick { frame: Int, position: Int }

pub fn at_point(layouts: [Layout], point: Point) -> Pick? {
  for frame, layout in layouts {
    own = Point { ..point, x: point.x - left_of(layouts, frame) }
    if picking.at_point(layout, own) is some(position) { return Pick { frame, position } }
  }

  none
}

spec fn encloses_something(layouts: [Layout], frame: Int, dragged: Rect) -> Bool {
  any box in layouts[frame].boxes {
    box is some(shown) and seen_from(layouts, frame, dragged).encloses(shown)
  }
}

spec fn width_covered(layouts: [Layout], frame: Int, dragged: Rect) -> Int {
  left = left_of(layouts, frame)
  min(dragged.x + dragged.width, left + layouts[frame].width) - max(dragged.x, left)
}

// Of the frames in which a box encloses something, it's meant for the one that it spans most of.
pub fn in_box(screen: Screen, layouts: [Layout], dragged: Rect) -> Pick? {
  claim (result is none)
    == every frame in 0..layouts.size { not encloses_something(layouts, frame, dragged) }

  claim if result is some(pick) {
    picking.in_box(screen, layouts[pick.frame], seen_from(layouts, pick.frame, dragged))
      == pick.position
  }

  claim if result is some(pick) {
    every other in 0..layouts.size {
      if encloses_something(layouts, other, dragged) {
        width_covered(layouts, other, dragged) <= width_covered(layouts, pick.frame, dragged)
      }
    }
  }

  var best: Pick? = none, widest = 0
  for frame, layout in layouts {
    invariant if best is some(pick) { widest == width_covered(layouts, pick.frame, dragged) }
    invariant every other in 0..frame {
      if encloses_something(layouts, other, dragged) {
        best is not none and width_covered(layouts, other, dragged) <= widest
      }
    }

    own = seen_from(layouts, frame, dragged)
    position = picking.in_box(screen, layout, own) else continue
    covered = min(own.right(), layout.width) - max(own.x, 0)
    if best is none or covered > widest {
      best = Pick { frame, position }
      widest = covered
    }
  }

  best
}
