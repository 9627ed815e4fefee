import json
import test_tabs { BoundingBox, css }
import ../helpers { open_with }
import ../mockups/catalog
import ../rules/device { Width }
import ../rules/geometry { Rect }
import ../rules/layout { Layout }
import ../rules/pin { Scale }
import ../rules/pinning
import ../rules/review { Review }

with test_tabs

const price = "Home/Featured/Cabins/Heron House card/Price"

// Whether a box in the window is inside a part of a frame's mockup, to within rounding.
fn is_within(box: BoundingBox, space: Rect, frame: BoundingBox, width: Width) -> Bool {
  zoom = frame.width / F64(width)
  (x, y) = (box.x - frame.x, box.y - frame.y)
  overhangs = [
    F64(space.x) * zoom - x,
    F64(space.y) * zoom - y,
    x + box.width - F64(space.right()) * zoom,
    y + box.height - F64(space.bottom()) * zoom,
  ]
  overhangs.all(overhang => overhang < 0.5)
}

test "each pin and marker is drawn in the space that was kept for it, with one to three digits" {
  set_time_limit(120s)
  home = catalog.screens[0]
  tab = open_with(
    List<Str>.filled(each(1, 100), price) + home.elements.map(element => element.id[..])
  )
  tab.resize(each(1440, 900), 900)
  saved = json.decode<Review>(tab.stored(:unsent, "review") else "")
  window = tab.bounding_box(css(".frames")).width.to_int_clamped(1, 1440)
  scale = Scale { mockup: 390 + 64 + 768 + 64 + 1200, window }
  for device in Device.all {
    board = pinning.arrange(home, Layout(home, device.usual_width), saved.remarks, scale)
    in_order = board.pins.sorted_by(it => it.remarks[0].number)
    buttons = css("#{device.name} .spot button")
    expect tab.texts(buttons) == in_order.map(it => it.label())
    frame = tab.bounding_box(css("#{device.name} .canvas"))
    for i, box in tab.bounding_boxes(buttons) {
      expect is_within(box, in_order[i].footprint(scale), frame, device.usual_width)
    }
  }
}
