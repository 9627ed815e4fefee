// The mockup at one width, or at three side by side and to the same scale.
import browser
import icons { Icon }
import ../rules/geometry { Point }
import ../rules/layout { Layout }
import ../rules/lineup
import ../rules/remark { Remark }
import ../state/ids
import ../state/pins
import ../state/viewport
import ./frame { Frame }
import ./overlay { percent }
import ./pin { PinButton }
import ./pointer_surface { PointerSurface, StripSurface }
import ./symbols { DeviceIcon }

pub view Stage() {
  <div class="stage" id="stage" key={viewport.screen_number}>
    <div class="mat" on.mount={measure(element)}><Frames/></div>
  </div>
}

fn measure(mat: HTMLElement) {
  ResizeObserver(entries => {
    for entry in entries {
      viewport.set_room(entry.content_rect.width.floor().to_int() else panic("a width is finite"))
    }
  }).observe(mat)
}

view Frames() {
  <div class="frames" style.max-width="{viewport.full_width}px">
    <PointerSurface/>
    for i, layout in viewport.layouts key i {
      board = pins.boards.get(i) else continue
      <figure id={layout.device.name} style.width="{percent(layout.width, viewport.full_width)}%">
        <Caption layout={layout} hidden={board.hidden}/>
        <Frame layout={layout} board={board} index={i}/>
      </figure>
    }
    if viewport.is_comparing and pins.followed is some(remark) { <Thread id={remark.id}/> }
  </div>
}

// Pins whose elements are hidden wait here, above their frame.
view Caption(layout: Layout, hidden: [Remark]) {
  <figcaption>
    <StripSurface/>
    <div class="device">
      <DeviceIcon device={layout.device}/>
      <span class="size">"{layout.width} px"</span>
    </div>
    if not hidden.is_empty() {
      <div class="tray" role="group" aria-label="Hidden on {layout.device.name}">
        <Icon name={icons.eye_off}/>
        <span class="tray-label">"Hidden here"</span>
        <b class="tray-count">"×{hidden.size}"</b>
        <div class="tray-pins">
          for remark in hidden {
            <PinButton remark={remark} device={layout.device} id={ids.tray(remark, layout.device)}/>
          }
        </div>
      </div>
    }
  </figcaption>
}

// A line through one remark's pins, from frame to frame.
view Thread(id: Str) {
  live height = viewport.layouts.map(layout => layout.height).max() else 0

  <svg class="thread" viewBox="0 0 {viewport.full_width} {@height}" aria-hidden="true">
    <path d={curve_through(spots_of(id))}/>
  </svg>
}

fn spots_of(id: Str) -> List<Point> {
  var spots = List<Point>()
  for i, board in pins.boards {
    if board.pins.first_where(pin => pin.remarks.any(remark => remark.id == id)) is some(found) {
      spots.push(Point { x: lineup.left_of(viewport.layouts, i) + found.spot.x, y: found.spot.y })
    }
  }

  spots
}

fn curve_through(spots: [Point]) -> Text {
  var path = ""
  for i in 1..spots.size {
    (from, to) = (spots[i - 1], spots[i])
    middle = (from.x + to.x) / 2
    path.add("M{from.x} {from.y}C{middle} {from.y} {middle} {to.y} {to.x} {to.y}")
  }

  path
}
