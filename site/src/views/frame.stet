// One layout of the screen, with its pins.
import ../rules/geometry { Point }
import ../rules/layout { Layout }
import ../rules/pinning { Pinboard }
import ../state/draft
import ../state/ids
import ../state/pins
import ../state/viewport
import ./drawing { Drawing }
import ./overlay { Outline, percent }
import ./pin { Marker, PinButton }
import ./pointer_surface { PointerMarks }

pub view Frame(layout: Layout, board: Pinboard, index: Int) {
  <div class="frame">
    <svg
      class="canvas"
      viewBox="0 0 {layout.width} {layout.height}"
      role="img"
      aria-label="{viewport.screen.name()} on a {layout.device.name}"
    >
      <Drawing screen={viewport.screen} boxes={layout.boxes}/>
    </svg>
    <PointerMarks layout={layout} frame={index}/>
    if draft.wording is some(wording) {
      <Outline kind={:chosen} layout={layout} element={wording.element}/>
    }
    if pins.followed is some(remark) {
      <Outline kind={:chosen} layout={layout} element={remark.element}/>
    }
    // The Tab key reaches the pins in this order.
    for pin in board.pins.sorted_by(it => it.remarks[0].number) key pin.remarks[0].id {
      // Of a marker's remarks, only the followed one has a pin of its own.
      for remark in pin.remarks {
        if pin.is_marker() and pins.followed?.id != remark.id { continue }
        <Spot layout={layout} at={pin.spot} id={ids.spot(remark, layout.device)}>
          <PinButton remark={remark} device={layout.device}/>
        </Spot>
      }
      if pin.is_marker() {
        <Spot layout={layout} at={pin.spot} class="hanging">
          <Marker pin={pin} device={layout.device}/>
        </Spot>
      }
    }
  </div>
}

view Spot(layout: Layout, at: Point, children: view(), ...div) {
  <div
    class="spot"
    style.left="{percent(at.x, layout.width)}%"
    style.top="{percent(at.y, layout.height)}%"
    ...
  >
    children()
  </div>
}
