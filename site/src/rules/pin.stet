// What stands on a mockup for a remark, or for several, and how much of the mockup it covers.
import ./device { Device }
import ./geometry { Point, Rect, Region }
import ./remark { Remark, Severity }

// These are in the window's pixels, since a pin doesn't shrink with its mockup.
pub const height = 22
const clearance = 4

pub fn width_for(label: Str) -> Int {
  claim result >= height

  max(height, 8 + 7 * label.char_count())
}

// So many of a mockup's pixels are drawn in so many of the window's.
pub data Scale { mockup: Int, window: Int } where mockup > 0 and window > 0

// Whether this length of the mockup is drawn at least so many of the window's pixels long.
spec fn Scale.spans(self, length: Int, pixels: Int) -> Bool { length * @window >= pixels * @mockup }

fn Scale.to_mockup(self, pixels: Int) -> Int {
  claim @spans(result, pixels) and not @spans(result - 1, pixels)

  (pixels * @mockup).ceil_div(@window)
}

// A pin that holds several remarks is called a marker.
pub data Pin { remarks: List<Remark>, spot: Point } where remarks.size > 0

pub fn Pin.element(self) -> Str { @remarks[0].element }

pub fn Pin.is_marker(self) -> Bool { @remarks.size > 1 }

pub fn Pin.label(self) -> Text {
  if @is_marker() { "×{@remarks.size}" } else { "{@remarks[0].number}" }
}

pub fn Pin.worst_open_on(self, device: Device) -> Severity? {
  claim (result is none) == @remarks.all(remark => remark.status.on(device) != :open)
  claim if result is some(worst) {
    @remarks.any(remark => remark.status.on(device) == :open and remark.severity == worst)
      and every remark in @remarks {
        if remark.status.on(device) == :open { Int(worst) <= Int(remark.severity) }
      }
  }

  open = @remarks.filter(remark => remark.status.on(device) == :open)
  open.min_by(remark => Int(remark.severity))?.severity
}

// The part of the mockup that a pin needs, with some clearance above it and to its right. A pin
// stands on its spot. A marker hangs from it, and keeps the place above for a followed remark's
// pin.
pub fn Pin.footprint(self, scale: Scale) -> Rect {
  claim result.region() == @space(scale)
  claim result.x == @spot.x and result.width > 0 and result.height > 0

  // In the window, it has room for the pin or marker, and for any one of a marker's pins above it.
  spec rise = @spot.y - result.y
  spec drop = result.height - rise
  claim scale.spans(result.width, width_for(@label()) + clearance)
  claim every remark in @remarks {
    scale.spans(result.width, width_for("{remark.number}") + clearance)
  }

  claim scale.spans(rise, height + clearance)
  claim if @remarks.size > 1 { scale.spans(drop, height) } else { drop == 0 }

  // It isn't a pixel larger than that, which could crowd out pins that have room.
  claim not scale.spans(rise - 1, height + clearance) and not scale.spans(drop - 1, height)
  claim not scale.spans(result.width - 1, width_for(@label()) + clearance)
    or any remark in @remarks {
      not scale.spans(result.width - 1, width_for("{remark.number}") + clearance)
    }

  var widest = width_for(@label())
  spec widths = @remarks.map(remark => width_for("{remark.number}"))
  for done, remark in @remarks {
    invariant widest >= width_for(@label()) and every i in 0..done { widths[i] <= widest }
    invariant widest == width_for(@label()) or widths.has(widest)

    widest = max(widest, width_for("{remark.number}"))
  }

  prove widest == max(widths.max() else 0, width_for(@label()))

  above = scale.to_mockup(height + clearance)
  below = if @is_marker() { scale.to_mockup(height) } else { 0 }
  Rect {
    x: @spot.x,
    y: @spot.y - above,
    width: scale.to_mockup(widest + clearance),
    height: above + below,
  }
}

// The footprint that a pin for these remarks would have at a spot. A claim uses this for the places
// that the code never tried.
pub spec fn space_for(remarks: [Remark], x: Int, y: Int, scale: Scale) -> Region {
  opaque

  is_marker = remarks.size > 1
  widest_pin = remarks.map(remark => width_for("{remark.number}")).max() else 0
  widest = if is_marker { max(widest_pin, width_for("×{remarks.size}")) } else { widest_pin }
  Region {
    left: x,
    top: y - scale.length_for(height + clearance),
    right: x + scale.length_for(widest + clearance),
    bottom: if is_marker { y + scale.length_for(height) } else { y },
  }
}

pub spec fn Pin.space(self, scale: Scale) -> Region { space_for(@remarks, @spot.x, @spot.y, scale) }

spec fn Scale.length_for(self, pixels: Int) -> Int { (pixels * @mockup).ceil_div(@window) }
