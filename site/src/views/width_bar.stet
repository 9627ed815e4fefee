// The controls above the mockup, which choose its width.
import icons { Icon }
import ../rules/device { Device, Width, max_width, min_width }
import ../state/viewport
import ./symbols { DeviceIcon, IconButton }

pub view WidthBar() {
  <div class="width-bar">
    <div class="segmented" role="group" aria-label="Device">
      <button aria-pressed={viewport.is_comparing} on.click={viewport.compare()}>
        <Icon name={icons.columns_3}/> "All three"
      </button>
      for device in Device.all {
        <button
          aria-label="Show {device.name}"
          aria-pressed={viewport.only_device == device}
          on.click={viewport.show_device(device)}
        >
          <DeviceIcon device={device}/> <span class="device-name">{device.label}</span>
        </button>
      }
    </div>
    <Ruler/>
    <SweepButton/>
  </div>
}

view Ruler() {
  live width: Int = viewport.width

  <div class="ruler" class.idle={viewport.is_comparing}>
    <div class="ranges" aria-hidden="true">
      for device in Device.all {
        <span
          style.flex-grow={device.to - device.from}
          class.current={viewport.only_device == device}
        >
          "{device.from}–{device.to}"
        </span>
      }
    </div>
    <input
      type="range"
      aria-label="Width"
      min={min_width}
      max={max_width}
      value={@width}
      on.input={viewport.set_width(Width.of(value) else return)}
    />
  </div>
}

view SweepButton() {
  live is_playing = viewport.sweep.running

  <IconButton
    icon={if @is_playing { icons.square } else { icons.play }}
    label={if @is_playing { "Stop" } else { "Play through every width" }}
    on.click={viewport.play_or_stop()}
  />
}
