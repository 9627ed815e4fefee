// The mockup at one width, or at three side by side and to the same scale.
import ../rules/layout { Layout }
import ../state/viewport
import ./frame { Frame }
import ./symbols { DeviceIcon }

// The space between two frames, in the mockup's pixels.
const gap = 64

pub view Stage() {
  live full_width = viewport.layouts.sum(layout => layout.width + gap) - gap

  <div class="stage" id="stage">
    <div class="frames" style.max-width="{@full_width}px">
      for i, layout in viewport.layouts key i {
        <figure
          id={layout.device.name}
          style.width="{100.0 * F64(layout.width) / F64(@full_width)}%"
        >
          <Caption layout={layout}/>
          <Frame layout={layout}/>
        </figure>
      }
    </div>
  </div>
}

view Caption(layout: Layout) {
  <figcaption>
    <DeviceIcon device={layout.device}/>
    <span class="size">"{layout.width} px"</span>
  </figcaption>
}
