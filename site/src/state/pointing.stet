// What the pointer is doing over a mockup: hovering, clicking or dragging a box.
import widgets/toasts
import ../rules/device { Device }
import ../rules/geometry { Point, Rect }
import ../rules/lineup
import ./draft
import ./pins
import ./viewport

// A hand that moves fewer of the window's pixels than this meant to click.
const drag_threshold = 5.0

// `start` is in the mockup's pixels, and `window_x` and `window_y` are that point in the window's.
pub data Press { pointer: Int, start: Point, window_x: F64, window_y: F64, box: Rect? = none }

pub data Candidate { element: Text, device: Device }

pub var press: Press? = none

// What a remark would attach to, if the pointer were clicked or let go now.
pub var candidate: Candidate? = none

pub fn begin(point: Point, event: PointerEvent) {
  // A second finger means a pinch.
  if event.button != 0 or @press is not none { return cancel() }
  viewport.sweep.stop()
  @press = Press {
    pointer: event.id,
    start: point,
    window_x: event.client_x,
    window_y: event.client_y,
  }
}

// A box can begin on the strip above a frame, but a click there mustn't pick what's behind it.
pub fn move(point: Point, event: PointerEvent, is_on_strip: Bool) {
  if edit @press is some(held) {
    if held.pointer != event.id { return }
    moved = max((event.client_x - held.window_x).abs(), (event.client_y - held.window_y).abs())
    if held.box is not none or moved >= drag_threshold {
      held.box = Rect.between(held.start, point)
    }
  }

  pick = match @press?.box {
    some(box) => lineup.in_box(viewport.screen, viewport.layouts, box)
    none if is_on_strip => none
    none => lineup.at_point(viewport.layouts, @press?.start else point)
  }

  @candidate = pick.map(found => Candidate {
    element: viewport.screen.elements[found.position].id,
    device: viewport.layouts[found.frame].device,
  })
}

pub fn finish(point: Point, event: PointerEvent, is_on_strip: Bool) {
  if @press?.pointer != event.id { return }
  move(point, event, is_on_strip)
  if @candidate is some(candidate) {
    draft.attach(candidate.element, [candidate.device])
  } else if @press?.box is not none {
    toasts.show("Nothing was wholly inside that box. Try a larger one.")
  } else if not is_on_strip {
    pins.stop_following()
  }

  cancel()
}

pub fn leave() {
  if @press is none { @candidate = none }
}

pub fn cancel() {
  @press = none
  @candidate = none
}

// A box means nothing once the mockup under it has changed.
task cancel_when_the_mockup_changes {
  restart on viewport.screen_number,
    viewport.width,
    viewport.is_comparing,
    viewport.is_listing_changes,
    viewport.is_window_narrow

  cancel()
}
