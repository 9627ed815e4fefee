// The clear sheet behind the frames, which hears the pointer, and the marks for what it would pick.
import page
import ../rules/geometry { Point }
import ../rules/layout { Layout }
import ../rules/lineup
import ../rules/picking
import ../state/pointing
import ../state/viewport
import ./overlay { Mark, Outline }

pub view PointerSurface() {
  <Sheet is_on_strip={false} class="surface"/>
}

// Scrolling brings the strip over the space above its frame, so the strip has a sheet of its own.
pub view StripSurface() {
  <Sheet is_on_strip={true} class="strip-surface"/>
}

// After a touch, the browser would also click that point, where the form may have scrolled to by
// then. Preventing the touchend stops that.
view Sheet(is_on_strip: Bool, ...div) {
  <div
    on.pointerdown={pointing.begin(point_of(event), event)}
    on.pointermove={pointing.move(point_of(event), event, is_on_strip)}
    on.pointerup={pointing.finish(point_of(event), event, is_on_strip)}
    on.pointerleave={pointing.leave()}
    on.pointercancel={pointing.cancel()}
    on.mousedown={event.prevent_default()}
    on.touchend={event.prevent_default()}
    ...
  ></div>
}

fn point_of(event: PointerEvent) -> Point {
  first = page.rect(".canvas") else panic("a sheet always has a frame")
  all = page.rect(".frames") else panic("a sheet always has a frame")
  scale = F64(viewport.full_width) / all.width
  Point {
    x: nearest((event.client_x - first.x) * scale),
    y: nearest((event.client_y - first.y) * scale),
  }
}

fn nearest(pixels: F64) -> Int {
  pixels.round().to_int() else panic("a frame always has a width")
}

// `frame` is the layout's place among the viewport's.
pub view PointerMarks(layout: Layout, frame: Int) {
  if pointing.press?.box is some(dragged) {
    if pointing.candidate?.device == layout.device {
      for position in picking.enclosed(layout, lineup.seen_from(viewport.layouts, frame, dragged)) {
        box = layout.boxes[position] else continue
        <Mark kind={:enclosed} layout={layout} box={box}/>
      }
    }

    // The box is measured from the first frame, wherever it lies.
    if frame == 0 { <Mark kind={:dragged} layout={layout} box={dragged}/> }
  }
  if pointing.candidate is some(candidate) {
    <Outline kind={:candidate} layout={layout} element={candidate.element}/>
  }
}
