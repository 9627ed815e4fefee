// The pieces of a remark that look the same wherever it's listed.
import icons { Icon }
import ../rules/device { Device }
import ../rules/remark { Remark, Severity }
import ../state/draft
import ../state/remarks
import ./symbols { DeviceIcon, IconButton }

pub view Number(remark: Remark) {
  <span class="remark-number severity-{remark.severity.name}" class.done={remark.is_resolved()}>
    "{remark.number}"
  </span>
}

table tone(severity: Severity) -> Literal {
  :blocker => "danger"
  :major   => "warning"
  :minor   => "blue"
  :polish  => "gray"
}

pub view SeverityBadge(severity: Severity) {
  <span class="badge {tone(severity)}">{severity.label}</span>
}

pub view Tools(remark: Remark) {
  <IconButton
    icon={icons.pencil}
    label="Edit {remark.number}"
    tip="Edit or move"
    class="tool"
    on.click={draft.revise(remark)}
  />
  <IconButton
    icon={icons.trash_2}
    label="Delete {remark.number}"
    tip="Delete"
    class="tool"
    on.click={draft.delete(remark)}
  />
}

// A toggle for each device that the problem shows on.
pub view Resolver(remark: Remark) {
  <div class="resolver">
    <span class="muted">
      if remark.is_open() {
        "Resolve"
      } else if remark.is_resolved() {
        "Resolved"
      } else {
        "No device is ticked"
      }
    </span>
    for device in Device.all {
      status = remark.status.on(device)
      if status == :unaffected { continue }
      <button
        aria-label="Resolve {remark.number} for {device.name}"
        aria-pressed={status == :resolved}
        on.click={remarks.set_resolved(remark.id, device, status == :open)}
      >
        if status == :resolved { <Icon name={icons.check}/> } else { <DeviceIcon device={device}/> }
        {device.label}
      </button>
    }
  </div>
}
