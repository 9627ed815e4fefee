// The ids that a view gives to a remark's elements, and by which the state scrolls to one or
// focuses it. The browser does nothing if they disagree, so both sides get them from here.
import ../rules/device { Device }
import ../rules/remark { Remark }

pub fn card(remark: Remark) -> HtmlName { "remark-{remark.number}" }

// A pin on its element.
pub fn spot(remark: Remark, device: Device) -> HtmlName { "spot-{device.name}-{remark.number}" }

// A pin on the strip, where its element is hidden.
pub fn tray(remark: Remark, device: Device) -> HtmlName { "tray-{device.name}-{remark.number}" }

// `members` are all of the row's remarks, whether the filter shows them or not.
pub fn joined_row(members: [Remark]) -> HtmlName {
  lowest = members.map(remark => remark.number).min() else panic("a join has remarks")
  "joined-{lowest}"
}
