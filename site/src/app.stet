import ./mockups/home
import ./rules/device { Device }
import ./rules/layout { Layout }
import ./views/drawing { Drawing }

const screen = home.design()

view Page() {
  <main>
    for device in Device.all {
      layout = Layout(screen, device.usual_width)
      <svg id={device.name} viewBox="0 0 {layout.width} {layout.height}" width={layout.width / 2}>
        <Drawing screen={screen} boxes={layout.boxes}/>
      </svg>
    }
  </main>
}
