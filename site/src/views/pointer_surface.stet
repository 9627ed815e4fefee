// The clear sheet over a frame, which hears the pointer and shows what it would pick.
import page
import ../rules/geometry { Point, Rect }
import ../rules/layout { Layout }
import ../rules/picking
import ../state/pointing
import ./overlay { Mark, Outline, percent }

// The sheet reaches `margin` of the mockup's pixels past each side, so a drag can begin outside it.
pub view PointerSurface(layout: Layout, margin: Int) {
  <Sheet
    layout={layout}
    is_on_strip={false}
    class="surface"
    style.left="{percent(-margin, layout.width)}%"
    style.right="{percent(-margin, layout.width)}%"
  />
  if pointing.press?.device == layout.device and pointing.press?.box is some(box) {
    <Lasso layout={layout} dragged={box}/>
  }
  if pointing.candidate is some(element) {
    <Outline kind={:candidate} layout={layout} element={element}/>
  }
}

// Scrolling brings the strip over the space above its frame, so the strip has a sheet of its own.
pub view StripSurface(layout: Layout) {
  <Sheet layout={layout} is_on_strip={true} class="strip-surface"/>
}

view Sheet(layout: Layout, is_on_strip: Bool, ...div) {
  fn point_of(event: PointerEvent) -> Point {
    frame = page.rect("#{layout.device.name} .canvas") else panic("a sheet always has a frame")
    scale = F64(layout.width) / frame.width
    Point {
      x: nearest((event.client_x - frame.x) * scale),
      y: nearest((event.client_y - frame.y) * scale),
    }
  }

  <div
    on.pointerdown={pointing.begin(layout, point_of(event), event)}
    on.pointermove={pointing.move(layout, point_of(event), event, is_on_strip)}
    on.pointerup={pointing.finish(layout, point_of(event), event, is_on_strip)}
    on.pointerleave={pointing.leave()}
    on.pointercancel={pointing.cancel()}
    on.mousedown={event.prevent_default()}
    ...
  ></div>
}

view Lasso(layout: Layout, dragged: Rect) {
  for position in picking.enclosed(layout, dragged) {
    if layout.boxes[position] is some(box) { <Mark kind={:enclosed} layout={layout} box={box}/> }
  }
  <Mark kind={:dragged} layout={layout} box={dragged}/>
}

fn nearest(pixels: F64) -> Int {
  pixels.round().to_int() else panic("a frame always has a width")
}
