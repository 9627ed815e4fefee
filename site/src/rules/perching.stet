// Finds places in one element's box for its pins, clear of the pins that are already on the mockup.
import ./geometry { Point, Rect }
import ./pin { Pin, Scale }
import ./remark { Remark }

type Percent = Int where 0 <= it <= 100

// Where in its element's box a pin may go, across and down, with the best places first.
const perches: List<(Percent, Percent)> = [
  (88, 15), (3, 15), (50, 15), (88, 92), (3, 92), (50, 92), (69, 15), (26, 15), (69, 92), (26, 92),
  (88, 50), (3, 50), (50, 50), (69, 50), (26, 50),
]

pub spec fn none_overlap_on_one_element(pins: [Pin], scale: Scale) -> Bool {
  every i, a in pins {
    every j, b in pins {
      i == j or a.element() != b.element() or not a.footprint(scale).overlaps(b.footprint(scale))
    }
  }
}

// One element's remarks get a pin each if they can all stand clear, and otherwise share one.
pub fn place(remarks: [Remark], box: Rect, taken: [Rect], scale: Scale) -> List<Pin> {
  require remarks.size > 0
  claim result.flat_map(pin => pin.remarks) == remarks
  claim every pin in result {
    box.has(pin.spot) and pin.remarks.all(remark => remarks.has(remark))
  }

  claim none_overlap_on_one_element(result, scale)

  var pins = List<Pin>()
  for remark in remarks {
    in_the_way = taken + pins.map(pin => pin.footprint(scale))
    next = at_clearest_perch([remark], box, in_the_way, scale)
    footprint = next.footprint(scale)
    if in_the_way.any(other => other.overlaps(footprint)) {
      return [at_clearest_perch(remarks, box, taken, scale)]
    }

    pins.push(next)
  }

  pins
}

fn at_clearest_perch(remarks: [Remark], box: Rect, taken: [Rect], scale: Scale) -> Pin {
  require remarks.size > 0
  claim result.remarks == remarks and box.has(result.spot)

  var pin = Pin { remarks, spot: Point { x: box.x, y: box.y } }
  var best = pin.spot, least_covered = Int.max_value()
  for (across, down) in perches {
    pin.spot = spot_in(box, across, down)
    footprint = pin.footprint(scale)
    covered = taken.sum(other => other.area_shared_with(footprint))
    if covered == 0 { return pin }
    if covered < least_covered { (best, least_covered) = (pin.spot, covered) }
  }

  Pin { ..pin, spot: best }
}

fn spot_in(box: Rect, across: Percent, down: Percent) -> Point {
  claim box.has(result)

  Point { x: box.x + box.width * across / 100, y: box.y + box.height * down / 100 }
}
