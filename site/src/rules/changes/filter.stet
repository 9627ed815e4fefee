// Which remarks the change list shows.
part of changes

pub data Filter { device: Device? = none, has_resolved: Bool = false }

pub fn Filter.admits(self, remark: Remark) -> Bool {
  // Unless it's asked for more or less, the list has just the remarks that are open somewhere.
  claim if self == Filter {} { result == remark.is_open() }
  claim if self == Filter { has_resolved: true } { result }

  // A device's list has what's open there, and on request what's resolved there.
  claim if @device is some(device) {
    status = remark.status.on(device)
    result == (status == :open or (status == :resolved and @has_resolved))
  }

  match @device {
    none => @has_resolved or remark.is_open()
    some(device) => match remark.status.on(device) {
      :open => true
      :resolved => @has_resolved
      :unaffected => false
    }
  }
}
