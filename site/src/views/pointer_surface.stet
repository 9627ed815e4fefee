// The clear sheet over a frame, which hears the pointer and shows what it would pick.
import ../rules/geometry { Point, Rect }
import ../rules/layout { Layout }
import ../rules/picking
import ../state/pointing
import ./overlay { Mark, Outline, percent }

// How far the sheet reaches above and below its frame, in the window's pixels. It takes in the
// 24th.
const reach = 25.0

// The sheet reaches `margin` of the mockup's pixels past each side, so a drag can begin outside it.
pub view PointerSurface(layout: Layout, margin: Int) {
  fn point_of(event: PointerEvent) -> Point {
    scale = F64(layout.width + 2 * margin) / event.width
    Point { x: nearest(event.x * scale) - margin, y: nearest((event.y - reach) * scale) }
  }

  <div
    class="surface"
    style.top="{-reach}px"
    style.bottom="{-reach}px"
    style.left="{percent(-margin, layout.width)}%"
    style.right="{percent(-margin, layout.width)}%"
    on.pointerdown={pointing.begin(layout, point_of(event), event)}
    on.pointermove={pointing.move(layout, point_of(event), event)}
    on.pointerup={pointing.finish(layout, point_of(event), event)}
    on.pointerleave={pointing.leave()}
    on.pointercancel={pointing.cancel()}
    on.mousedown={event.prevent_default()}
  ></div>
  if pointing.press?.device == layout.device and pointing.press?.box is some(box) {
    <Lasso layout={layout} dragged={box}/>
  }
  if pointing.candidate is some(element) {
    <Outline kind={:candidate} layout={layout} element={element}/>
  }
}

view Lasso(layout: Layout, dragged: Rect) {
  for position in picking.enclosed(layout, dragged) {
    if layout.boxes[position] is some(box) { <Mark kind={:enclosed} layout={layout} box={box}/> }
  }
  <Mark kind={:dragged} layout={layout} box={dragged}/>
}

fn nearest(pixels: F64) -> Int {
  pixels.round().to_int() else panic("a frame always has a width")
}
