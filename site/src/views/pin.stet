import ../rules/device { Device }
import ../rules/remark { Remark, Status }
import ../state/pins

table standing(status: Status) -> Str {
  :open       => "open"
  :resolved   => "resolved"
  :unaffected => "not a problem"
}

// A remark's pin, which is filled where the remark is open, and hollow elsewhere.
pub view PinButton(remark: Remark, device: Device) {
  live status = remark.status.on(device)

  <button
    class="plain pin severity-{remark.severity.name} is-{@status.name}"
    aria-label="Pin {remark.number}, {standing(@status)} on {device.name}"
    aria-pressed={pins.followed?.id == remark.id}
    data-tip={remark.text}
    on.click={pins.choose(remark.id)}
  >
    "{remark.number}"
  </button>
}
