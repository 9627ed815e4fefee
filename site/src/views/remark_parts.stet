// The pieces of a remark that look the same wherever it's listed.
import icons { Icon }
import ../rules/device { Device, PerDevice }
import ../rules/remark { Remark, Severity, Status }
import ../state/draft
import ../state/remarks
import ./symbols { DeviceIcon, IconButton }

pub view Number(remark: Remark) {
  <span class="remark-number severity-{remark.severity.name}" class.done={remark.is_resolved()}>
    "{remark.number}"
  </span>
}

table tone(severity: Severity) -> Literal {
  :blocker => "danger"
  :major   => "warning"
  :minor   => "blue"
  :polish  => "gray"
}

pub view SeverityBadge(severity: Severity) {
  <span class="badge {tone(severity)}">{severity.label}</span>
}

pub view Tools(remark: Remark) {
  <IconButton
    icon={icons.pencil}
    label="Edit {remark.number}"
    tip="Edit or move"
    class="tool"
    on.click={draft.revise(remark)}
  />
  <IconButton
    icon={icons.trash_2}
    label="Delete {remark.number}"
    tip="Delete"
    class="tool"
    on.click={draft.delete(remark)}
  />
}

pub view Resolver(remark: Remark) {
  <DeviceToggles
    name="{remark.number}"
    status={remark.status}
    on.press={remarks.set_resolved(remark.id, value, remark.status.on(value) == :open)}
  />
}

// A toggle for each device that the problem shows on.
pub view DeviceToggles(name: Str, status: PerDevice<Status>, on.press: Device) {
  <div class="resolver">
    <span class="muted">
      if Device.all.any(device => status.on(device) == :open) {
        "Resolve"
      } else if Device.all.any(device => status.on(device) == :resolved) {
        "Resolved"
      } else {
        "No device is ticked"
      }
    </span>
    for device in Device.all {
      if status.on(device) == :unaffected { continue }
      is_resolved = status.on(device) == :resolved
      <button
        aria-label="Resolve {name} for {device.name}"
        aria-pressed={is_resolved}
        on.click={on.press(device)}
      >
        if is_resolved { <Icon name={icons.check}/> } else { <DeviceIcon device={device}/> }
        {device.label}
      </button>
    }
  </div>
}
