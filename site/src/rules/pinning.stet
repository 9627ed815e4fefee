// Puts each remark's pin on its element, or sets the remark aside if that element is hidden.
import ./geometry { Point, Rect }
import ./layout { Layout }
import ./remark { Remark }
import ./screen { Screen }

pub data Pin { remark: Remark, spot: Point }
pub data Pinboard { pins: List<Pin>, hidden: List<Remark> }

type Percent = Int where 0 <= it <= 100

// Where in its element's box a pin may go, across and down, with the best places first.
const perches: List<(Percent, Percent)> = [
  (88, 15), (3, 15), (50, 15), (88, 92), (3, 92), (50, 92), (69, 15), (26, 15), (69, 92), (26, 92),
  (88, 50), (3, 50), (50, 50), (69, 50), (26, 50),
]

pub fn remarks_on(screen: Screen, remarks: [Remark]) -> List<Remark> {
  remarks.filter(remark => screen.position_of(remark.element) is not none)
}

// An element's box, or none if it's hidden or is on another screen.
pub fn box_of(screen: Screen, layout: Layout, element: Str) -> Rect? {
  layout.boxes[try screen.position_of(element)]
}

// Pins keep `spacing` apart, as far as their elements leave room for that.
pub fn arrange(screen: Screen, layout: Layout, remarks: [Remark], spacing: Int) -> Pinboard {
  claim every pin in result.pins {
    box_of(screen, layout, pin.remark.element) is some(box) and box.has(pin.spot)
  }

  // No remark is lost or shown twice: it has a pin if its element shows, and is set aside if not.
  claim result.pins.map(pin => pin.remark)
    == remarks.filter(remark => box_of(screen, layout, remark.element) is not none)
  claim result.hidden == remarks.filter(remark => box_of(screen, layout, remark.element) is none)

  var pins = List<Pin>(), hidden = List<Remark>()
  for remark in remarks {
    if box_of(screen, layout, remark.element) is some(box) {
      spot = clearest_spot(box, pins, spacing)
      pins.push(Pin { remark, spot })
    } else {
      hidden.push(remark)
    }
  }

  Pinboard { pins, hidden }
}

fn clearest_spot(box: Rect, placed: [Pin], spacing: Int) -> Point {
  claim box.has(result)

  var best = Point { x: box.x, y: box.y }, best_clearance = -1
  for (across, down) in perches {
    spot = spot_in(box, across, down)
    nearest = placed.map(pin => distance(pin.spot, spot)).min() else spacing
    if nearest >= spacing { return spot }
    if nearest > best_clearance { (best, best_clearance) = (spot, nearest) }
  }

  best
}

fn spot_in(box: Rect, across: Percent, down: Percent) -> Point {
  claim box.has(result)

  Point { x: box.x + box.width * across / 100, y: box.y + box.height * down / 100 }
}

fn distance(a: Point, b: Point) -> Int { max((a.x - b.x).abs(), (a.y - b.y).abs()) }
