// The clear sheet over a frame, which hears the pointer.
import ../rules/geometry { Point }
import ../rules/layout { Layout }
import ../rules/picking
import ../state/draft
import ../state/viewport

pub view PointerSurface(layout: Layout) {
  fn point_of(event: PointerEvent) -> Point {
    scale = F64(layout.width) / event.width
    Point {
      x: (event.x * scale).round().to_int_clamped(0, layout.width),
      y: (event.y * scale).round().to_int_clamped(0, layout.height),
    }
  }

  fn pick(event: PointerEvent) {
    position = picking.at_point(layout, point_of(event)) else return
    draft.attach(viewport.screen.elements[position].id, [layout.device])
  }

  <div class="surface" on.pointerup={pick(event)}></div>
}
