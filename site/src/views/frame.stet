// One layout of the screen, with its pins.
import ../rules/layout { Layout }
import ../rules/pinning { Pinboard }
import ../state/draft
import ../state/pins
import ../state/viewport
import ./drawing { Drawing }
import ./overlay { Outline, percent }
import ./pin { PinButton }
import ./pointer_surface { PointerSurface }

pub view Frame(layout: Layout, board: Pinboard, margin: Int) {
  <div class="frame">
    <svg
      class="canvas"
      viewBox="0 0 {layout.width} {layout.height}"
      role="img"
      aria-label="{viewport.screen.name()} on a {layout.device.name}"
    >
      <Drawing screen={viewport.screen} boxes={layout.boxes}/>
    </svg>
    <PointerSurface layout={layout} margin={margin}/>
    if draft.wording is some(wording) {
      <Outline kind={:chosen} layout={layout} element={wording.element}/>
    }
    if pins.followed is some(remark) {
      <Outline kind={:chosen} layout={layout} element={remark.element}/>
    }
    for pin in board.pins key pin.remark.id {
      <div
        class="spot"
        id="spot-{layout.device.name}-{pin.remark.number}"
        style.left="{percent(pin.spot.x, layout.width)}%"
        style.top="{percent(pin.spot.y, layout.height)}%"
      >
        <PinButton remark={pin.remark} device={layout.device}/>
      </div>
    }
  </div>
}
