import widgets/menus
import ../rules/device { Device }
import ../rules/pin { Pin, height, width_for }
import ../rules/remark { Remark, Status }
import ../state/pins
import ../state/viewport
import ./remark_parts { Number, SeverityBadge }

table standing(status: Status) -> Str {
  :open       => "open"
  :resolved   => "resolved"
  :unaffected => "not a problem"
}

// A remark's pin, which is filled where the remark is open, and hollow elsewhere.
pub view PinButton(remark: Remark, device: Device, ...button) {
  live status = remark.status.on(device)

  <button
    class="plain pin severity-{remark.severity.name} is-{@status.name}"
    style.width="{width_for("{remark.number}")}px"
    style.height="{height}px"
    aria-label="Pin {remark.number}, {standing(@status)} on {device.name}"
    aria-pressed={pins.followed?.id == remark.id}
    data-tip={remark.text}
    on.click={pins.choose(remark.id)}
    ...
  >
    "{remark.number}"
  </button>
}

// Stands for several remarks, in the color of the worst that's open, and opens a menu of them.
pub view Marker(pin: Pin, device: Device) {
  element = viewport.screen.element(pin.element()) else return
  worst = pin.worst_open_on(device)
  what_is_open = match worst {
    some(severity) => "{severity.label} is the worst open"
    none => "none open"
  }

  summary = "{pin.remarks.size} remarks on {element.name}, {what_is_open} on {device.name}"

  <menus.Menu
    class="plain marker severity-{worst?.name else "none"}"
    style.width="{width_for(pin.label())}px"
    style.height="{height}px"
    aria-label={summary}
    data-tip={summary}
  >
    view label() { {pin.label()} }
    for remark in pin.remarks {
      <menus.RadioItem checked={pins.followed?.id == remark.id} on.click={pins.choose(remark.id)}>
        <Number remark={remark}/>
        <span class="gist">
          <span>{remark.text}</span>
          <small>"{standing(remark.status.on(device))} on {device.name}"</small>
        </span>
        <SeverityBadge severity={remark.severity}/>
      </menus.RadioItem>
    }
  </menus.Menu>
}
