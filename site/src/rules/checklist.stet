// The change list as a Markdown checklist, to paste into a ticket.
import ./changes { Change, Filter, Section }
import ./device { in_words }
import ./remark { Remark, Status }

pub fn write(sections: [Section], filter: Filter) -> Text {
  var text = "# Change list\n\n{changes.summary(sections, filter)}\n"
  for section in sections {
    text.add("\n## {section.component.label}\n\n")
    for change in section.changes { text.add(item(change, filter)) }
  }

  text
}

fn item(change: Change, filter: Filter) -> Text {
  tick = if change.shown.all(remark => is_ticked(remark, filter)) { "x" } else { " " }
  join = change.join else return "- [{tick}] {described(change.shown[0], indent: "  ")}"
  var text = "- [{tick}] **{change.severity().label}:** {escaped(join.title)}\n"
  for remark in change.shown { text.add("  - {described(remark, indent: "    ")}") }
  if change.left_out_note() is some(note) { text.add("  - {note}\n") }
  text
}

// A remark's words, and then a list of the rest, with `indent` before each line.
fn described(remark: Remark, indent: Str) -> Text {
  heading = "**{remark.severity.label}:** {escaped(remark.text)}\n"
  source =
    "{indent}- Pin {remark.number}, by {escaped(remark.author)}, on {escaped(remark.path())}\n"
  heading
    + source
    + devices_line("{indent}- Open", remark, :open)
    + devices_line("{indent}- Resolved", remark, :resolved)
}

// A list for one device ticks what's resolved on that device.
fn is_ticked(remark: Remark, filter: Filter) -> Bool {
  device = filter.device else return remark.is_resolved()
  remark.status.on(device) == :resolved
}

fn devices_line(label: Str, remark: Remark, status: Status) -> Text {
  devices = remark.devices(status)
  if devices.is_empty() { "" } else { "{label} on {in_words(devices)}\n" }
}

// Puts someone's words on one line, and keeps them from being read as markup.
fn escaped(words: Str) -> Text {
  var text = words.words().list().join(" ")
  for mark in ["\\", "`", "*", "_", "~", "[", "<", "&"] { text = text.replace(mark, "\\{mark}") }
  text
}

expect escaped("Use a <button>,\n\n# *not* a link") == `Use a \<button>, # \*not\* a link`
