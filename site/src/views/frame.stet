// One layout of the screen.
import ../rules/layout { Layout }
import ../state/viewport
import ./drawing { Drawing }

pub view Frame(layout: Layout) {
  <div class="frame">
    <svg
      class="canvas"
      viewBox="0 0 {layout.width} {layout.height}"
      role="img"
      aria-label="{viewport.screen.name()} on a {layout.device.name}"
    >
      <Drawing screen={viewport.screen} boxes={layout.boxes}/>
    </svg>
  </div>
}
