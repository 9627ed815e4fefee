// The remarks as changes to make, and which of them the designer has asked to see.
import ../mockups/catalog
import ../rules/changes { Change, Filter }
import ../rules/device { Device }
import ./remarks

pub var filter = Filter {}

pub live all = remarks.all.map(remark => Change(catalog.screens, remark))
pub live listed = @all.filter(change => @filter.admits(change.remark))
pub live sections = changes.by_component(@listed)

pub fn show_only(device: Device?) { @filter.device = device }

pub fn show_resolved(has_resolved: Bool) { @filter.has_resolved = has_resolved }
