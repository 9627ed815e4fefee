// Finds places in one element's box for its pins, clear of the pins that are already on the mockup.
import ./geometry { Point, Rect, Region }
import ./pin { Pin, Scale, space_for }
import ./remark { Remark }

type Percent = Int where 0 <= it <= 100

// Where in its element's box a pin may go, across and down, with the best places first.
const perches: List<(Percent, Percent)> = [
  (88, 15), (3, 15), (50, 15), (88, 92), (3, 92), (50, 92), (69, 15), (26, 15), (69, 92), (26, 92),
  (88, 50), (3, 50), (50, 50), (69, 50), (26, 50),
]

pub spec fn none_overlap_on_one_element(pins: [Pin], scale: Scale) -> Bool {
  every i, a in pins {
    every j, b in pins {
      i == j or a.element() != b.element() or not a.footprint(scale).overlaps(b.footprint(scale))
    }
  }
}

pub spec fn spaces(pins: [Pin], scale: Scale) -> [Region] { pins.map(pin => pin.space(scale)) }

pub spec fn regions(rects: [Rect]) -> [Region] { rects.map(rect => rect.region()) }

// The space that a pin for these remarks would take at each of the perches.
spec fn choices(remarks: [Remark], box: Rect, scale: Scale) -> [Region] {
  perches.map(
    ((across, down)) => space_for(
      remarks,
      box.x + box.width * across / 100,
      box.y + box.height * down / 100,
      scale,
    )
  )
}

spec fn is_clear(space: Region, taken: [Region]) -> Bool {
  every other in taken { not other.overlaps(space) }
}

spec fn overlap(space: Region, taken: [Region]) -> Int {
  claim result >= 0 and (result == 0) == is_clear(space, taken)

  taken.sum(other => other.area_shared_with(space))
}

spec fn first_clear(remarks: [Remark], box: Rect, taken: [Region], scale: Scale) -> Region? {
  opaque

  choices(remarks, box, scale).first_where(space => is_clear(space, taken))
}

// A pin is at the first perch that's clear. If none is, no perch would overlap less.
pub spec fn is_well_placed(pin: Pin, box: Rect, taken: [Region], scale: Scale) -> Bool {
  opaque

  match first_clear(pin.remarks, box, taken, scale) {
    some(space) => pin.space(scale) == space
    none => every space in choices(pin.remarks, box, scale) {
      overlap(pin.space(scale), taken) <= overlap(space, taken)
    }
  }
}

// Each remark in turn finds a clear perch, given that those before it took the first they found.
pub spec fn has_room_for_each(remarks: [Remark], box: Rect, taken: [Region], scale: Scale) -> Bool {
  if remarks.size == 0 { return true }
  space = first_clear([remarks[0]], box, taken, scale) else return false
  has_room_for_each(remarks[1..], box, taken + [space], scale)
}

// One element's remarks get a pin each if they can all stand clear, and otherwise share one.
pub fn place(remarks: [Remark], box: Rect, taken: [Rect], scale: Scale) -> List<Pin> {
  require remarks.size > 0
  claim result.flat_map(pin => pin.remarks) == remarks
  claim every pin in result {
    box.has(pin.spot) and pin.remarks.all(remark => remarks.has(remark))
  }

  claim none_overlap_on_one_element(result, scale)
  claim every i, pin in result {
    is_well_placed(pin, box, regions(taken) + spaces(result[..i], scale), scale)
  }

  claim if has_room_for_each(remarks, box, regions(taken), scale) {
    every pin in result { pin.remarks.size == 1 }
  } else {
    result.size == 1
  }

  var pins = List<Pin>()
  for done, remark in remarks {
    invariant every pin in pins { pin.remarks.size == 1 }
    invariant none_overlap_on_one_element(pins, scale)
    invariant has_room_for_each(remarks, box, regions(taken), scale)
      == has_room_for_each(remarks[done..], box, regions(taken) + spaces(pins, scale), scale)

    in_the_way = taken + footprints(pins, scale)
    prove regions(in_the_way) == regions(taken) + spaces(pins, scale)
    next = at_clearest_perch([remark], box, in_the_way, scale)
    footprint = next.footprint(scale)
    if is_blocked(footprint, in_the_way) { return [at_clearest_perch(remarks, box, taken, scale)] }

    // The earlier pins were among those in its way.
    prove every pin in pins { not pin.space(scale).overlaps(next.space(scale)) }
    prove regions(taken) + spaces(pins + [next], scale) == regions(in_the_way) + [next.space(scale)]
    pins.push(next)
  }

  pins
}

pub fn footprints(pins: [Pin], scale: Scale) -> List<Rect> {
  claim regions(result) == spaces(pins, scale)

  pins.map(pin => pin.footprint(scale))
}

fn is_blocked(footprint: Rect, taken: [Rect]) -> Bool {
  claim result == not is_clear(footprint.region(), regions(taken))

  taken.any(other => other.area_shared_with(footprint) > 0)
}

fn at_clearest_perch(remarks: [Remark], box: Rect, taken: [Rect], scale: Scale) -> Pin {
  require remarks.size > 0
  claim result.remarks == remarks and box.has(result.spot)
  claim is_well_placed(result, box, regions(taken), scale)
  claim match first_clear(remarks, box, regions(taken), scale) {
    some(space) => result.space(scale) == space and is_clear(space, regions(taken))
    none => not is_clear(result.space(scale), regions(taken))
  }

  spec options = choices(remarks, box, scale)
  var pin = Pin { remarks, spot: spot_in(box, perches[0].0, perches[0].1) }
  var best = pin.spot, least_covered = Int.max_value()
  for tried, (across, down) in perches {
    invariant every i in 0..tried { 0 < least_covered <= overlap(options[i], regions(taken)) }
    invariant if tried == 0 {
      least_covered == Int.max_value() and space_for(remarks, best.x, best.y, scale) == options[0]
    } else {
      least_covered == overlap(space_for(remarks, best.x, best.y, scale), regions(taken))
    }

    pin.spot = spot_in(box, across, down)
    footprint = pin.footprint(scale)
    covered = taken.sum(other => other.area_shared_with(footprint))
    prove footprint.region() == options[tried]
    prove covered == overlap(options[tried], regions(taken))
    if covered == 0 { return pin }
    if covered < least_covered { (best, least_covered) = (pin.spot, covered) }
  }

  Pin { ..pin, spot: best }
}

fn spot_in(box: Rect, across: Percent, down: Percent) -> Point {
  claim box.has(result)

  Point { x: box.x + box.width * across / 100, y: box.y + box.height * down / 100 }
}
