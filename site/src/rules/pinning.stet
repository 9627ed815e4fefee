// Puts each remark's pin on its element, or sets the remark aside if that element is hidden.
import ./device { Device, Width }
import ./geometry { Rect, Region }
import ./layout { Layout }
import ./perching {
  footprints, has_room_for_each, is_well_placed, none_overlap_on_one_element, place, spaces,
}
import ./pin { Pin, Scale }
import ./remark { Remark }
import ./screen { Screen }

pub data Pinboard { pins: List<Pin>, hidden: List<Remark> }

pub fn remarks_on(screen: Screen, remarks: [Remark]) -> List<Remark> {
  claim result == remarks.filter(remark => screen.has(remark.element))

  remarks.filter(remark => screen.position_of(remark.element) is not none)
}

// An element's box, or none if it's hidden or is on another screen.
pub fn box_of(screen: Screen, layout: Layout, element: Str) -> Rect? {
  claim if not screen.has(element) { result is none }
  claim if screen.has(element) {
    any i, found in screen.elements {
      found.id == element and i < layout.boxes.size and result == layout.boxes[i]
    }
  }

  layout.boxes[try screen.position_of(element)]
}

fn shown_box(screen: Screen, layout: Layout, element: Str) -> Rect {
  box_of(screen, layout, element) else panic("only an element that shows gets a pin")
}

spec fn points_into_its_element(screen: Screen, layout: Layout, pin: Pin) -> Bool {
  pin.remarks.all(remark => remark.element == pin.element())
    and box_of(screen, layout, pin.element()) is some(box)
    and box.has(pin.spot)
}

// A pin keeps as clear as it can of what's taken, and is a marker only for want of room.
spec fn uses_its_room(
  screen: Screen,
  layout: Layout,
  pin: Pin,
  taken: [Region],
  scale: Scale,
) -> Bool {
  box_of(screen, layout, pin.element()) is some(box)
    and is_well_placed(pin, box, taken, scale)
    and (pin.remarks.size == 1 or not has_room_for_each(pin.remarks, box, taken, scale))
}

spec fn area_of(screen: Screen, layout: Layout, element: Str) -> Int {
  if box_of(screen, layout, element) is some(box) { box.width * box.height } else { 0 }
}

spec fn are_smallest_first(screen: Screen, layout: Layout, pins: [Pin]) -> Bool {
  every j, later in pins {
    every i in 0..j {
      area_of(screen, layout, pins[i].element()) <= area_of(screen, layout, later.element())
    }
  }
}

// An element that has a marker has no other pin.
spec fn markers_stand_alone(pins: [Pin]) -> Bool {
  every i, a in pins {
    every j, b in pins { i == j or a.element() != b.element() or a.remarks.size == 1 }
  }
}

// The smallest elements get their pins first, since they have the fewest places for them.
pub fn arrange(screen: Screen, layout: Layout, remarks: [Remark], scale: Scale) -> Pinboard {
  claim every pin in result.pins { points_into_its_element(screen, layout, pin) }
  claim none_overlap_on_one_element(result.pins, scale)
  claim every i, pin in result.pins {
    uses_its_room(screen, layout, pin, spaces(result.pins[..i], scale), scale)
  }

  claim are_smallest_first(screen, layout, result.pins)
  claim markers_stand_alone(result.pins)

  // No remark is lost or shown twice: it's in a pin if its element shows, and is set aside if not.
  claim is_permutation(
    result.pins.flat_map(pin => pin.remarks),
    remarks.filter(remark => box_of(screen, layout, remark.element) is not none),
  )
  claim result.hidden == remarks.filter(remark => box_of(screen, layout, remark.element) is none)

  // Of a screen's own remarks, just those whose elements are hidden on this device are set aside.
  claim if layout.is_of(screen) {
    every remark in remarks {
      if screen.position_of(remark.element) is some(position) {
        result.hidden.has(remark) == not screen.shows(position, layout.device)
      }
    }
  }

  var waiting = remarks.filter(remark => box_of(screen, layout, remark.element) is not none)
  spec shown = waiting
  waiting.sort_by(remark => shown_box(screen, layout, remark.element).area())
  var pins = List<Pin>()
  while not waiting.is_empty() {
    invariant every pin in pins { points_into_its_element(screen, layout, pin) }
    invariant none_overlap_on_one_element(pins, scale)
    invariant every i, pin in pins {
      uses_its_room(screen, layout, pin, spaces(pins[..i], scale), scale)
    }

    invariant every pin in pins { waiting.all(remark => remark.element != pin.element()) }
    invariant markers_stand_alone(pins)
    invariant are_smallest_first(screen, layout, pins)
    invariant every pin in pins {
      every remark in waiting {
        area_of(screen, layout, pin.element()) <= area_of(screen, layout, remark.element)
      }
    }

    invariant every j, later in waiting {
      every i in 0..j {
        area_of(screen, layout, waiting[i].element) <= area_of(screen, layout, later.element)
      }
    }

    invariant is_permutation(pins.flat_map(pin => pin.remarks) + waiting, shown)

    element = waiting[0].element
    box = shown_box(screen, layout, element)
    own = waiting.filter(remark => remark.element == element)
    waiting = waiting.filter(remark => remark.element != element)
    placed = place(own, box, footprints(pins, scale), scale)
    prove every pin in placed {
      pin.element() == own[0].element and (pin.remarks.size == 1 or pin.remarks == own)
    }

    prove every i, pin in placed {
      uses_its_room(screen, layout, pin, spaces(pins, scale) + spaces(placed[..i], scale), scale)
    }

    proof each_still_uses_its_room(screen, layout, pins, placed, scale)
    pins.append(placed)
  }

  hidden = remarks.filter(remark => box_of(screen, layout, remark.element) is none)
  Pinboard { pins, hidden }
}

// From the review to the frame: at any width, each remark about a screen is either pinned inside
// its element or, just when that's hidden, set aside.
pub proof fn no_remark_is_lost(screen: Screen, width: Width, remarks: [Remark], scale: Scale) {
  claim if Layout(screen, width) returns layout
      and remarks_on(screen, remarks) returns own
      and arrange(screen, layout, own, scale) returns board {
    every remark in remarks {
      if screen.position_of(remark.element) is some(position) {
        shows = screen.shows(position, Device.at(width))
        board.pins.flat_map(pin => pin.remarks).has(remark) == shows
          and board.hidden.has(remark) == not shows
      }
    }
  }
}

proof fn each_still_uses_its_room(
  screen: Screen,
  layout: Layout,
  pins: [Pin],
  added: [Pin],
  scale: Scale,
) {
  require every i, pin in pins {
    uses_its_room(screen, layout, pin, spaces(pins[..i], scale), scale)
  }

  require every i, pin in added {
    uses_its_room(screen, layout, pin, spaces(pins, scale) + spaces(added[..i], scale), scale)
  }

  claim every i, pin in pins + added {
    uses_its_room(screen, layout, pin, spaces((pins + added)[..i], scale), scale)
  }

  prove every i in pins.size..pins.size + added.size {
    identical(
      spaces((pins + added)[..i], scale),
      spaces(pins, scale) + spaces(added[..i - pins.size], scale),
    )
  }
}
