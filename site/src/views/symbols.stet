// The small marks that mean the same thing all over the page.
import icons { Icon }
import ../rules/device { Device }

table icon_for(device: Device) -> icons.Drawing {
  :phone   => icons.smartphone
  :tablet  => icons.tablet
  :desktop => icons.monitor
}

pub view DeviceIcon(device: Device) {
  <Icon name={icon_for(device)} class.sideways={device == :tablet}/>
}

pub view IconButton(icon: icons.Drawing, label: Str, tip: Str? = none, ...button) {
  <button class="ghost icon" aria-label={label} data-tip={tip else label} ...>
    <Icon name={icon}/>
  </button>
}
