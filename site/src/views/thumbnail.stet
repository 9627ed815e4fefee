// A close-up of one element in its mockup.
import ../rules/device { Device }
import ../rules/geometry { Rect }
import ../rules/layout { Layout }
import ../rules/pinning
import ../rules/screen { Screen }
import ./drawing { Drawing }

const least_width = 280
const margin = 20

// If the element is hidden on `device`, this shows it on one where it isn't, with a note that says
// so.
pub view Thumbnail(screen: Screen, element: Str, device: Device, note_id: HtmlName) {
  found = screen.element(element) else return
  choices = [device, :desktop, :tablet, :phone]
  shown_on = choices.first_where(other => found.is_shown.on(other)) else return
  layout = Layout(screen, shown_on.usual_width)
  box = pinning.box_of(screen, layout, element) else return
  crop = crop_around(box, layout)

  <svg class="thumbnail" viewBox="{crop.x} {crop.y} {crop.width} {crop.height}" aria-hidden="true">
    <Drawing screen={screen} boxes={layout.boxes.map(other => if_in(crop, other))}/>
    <rect class="subject" x={box.x} y={box.y} width={box.width} height={box.height} rx="4"/>
  </svg>
  if shown_on != device {
    <small class="note" id={note_id}>
      <b>"Hidden on {device.name}."</b> " This picture is from {shown_on.name}."
    </small>
  }
}

// An 8 by 5 picture that has the whole box, and as little as it can that's off the page.
fn crop_around(box: Rect, layout: Layout) -> Rect {
  width = max(least_width, max(box.width + 2 * margin, (box.height + 2 * margin) * 8 / 5))
  height = width * 5 / 8
  x = start_of(width, box.x + box.width / 2, layout.width)
  y = start_of(height, box.y + box.height / 2, layout.height)
  Rect { x, y, width, height }
}

fn start_of(length: Int, middle: Int, page_length: Int) -> Int {
  spare = page_length - length
  if spare < 0 { spare / 2 } else { (middle - length / 2).clamp(0, spare) }
}

fn if_in(crop: Rect, box: Rect?) -> Rect? {
  if crop.overlaps(try box) { box } else { none }
}
