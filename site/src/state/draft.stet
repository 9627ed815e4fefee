// The remark that's being written.
import page
import router
import storage
import widgets/dialog
import ../mockups/catalog
import ../rules/device { Device, in_words, just }
import ../rules/remark { Remark, Severity, Wording }
import ./pins
import ./remarks
import ./viewport

pub var wording: Wording? = none

// The remark that's being edited, as it was when that began. It's none for a new remark.
pub var original: Remark? = none

// Until the reviewer ticks a device, the problem is taken to show on the one they pointed at.
var has_chosen_devices = false

live has_new_words = @wording is some(begun) and begun.text.trim() != (@original?.text else "")

// As with the review, the name that an older version saved stands in until it's changed.
live old_author = storage.slot("author", Text(""))
live saved_author = storage.slot("author", @old_author.value, area: :unsent)
pub live author = @saved_author.value

task guard_new_words {
  run while @has_new_words

  await router.ask_before_leaving("Discard what you've written?")
}

// Starts a remark about an element. One that's half written is moved there, and keeps its words.
pub fn attach(element: Str, seen_on: [Device]) {
  if edit @wording is some(begun) {
    begun.element = element
    if not @has_chosen_devices { begun.shows = just(seen_on) }
  } else {
    @wording = Wording { element, text: "", severity: :minor, shows: just(seen_on) }
  }

  show_form()
}

pub action revise(remark: Remark) {
  skip if running

  if @has_new_words and not await may_discard() { return }
  @wording = remark.wording()
  @original = remark
  @has_chosen_devices = true
  show_form()
}

fn show_form() {
  if viewport.is_listing_changes { viewport.show_screen(viewport.screen_number) }
  pins.stop_following()
  Window.scroll("side-panel", 0, 0)
  Window.focus("remark-text")
}

pub fn set_element(element: Str) { change(it => it.element = element) }

pub fn set_text(text: Str) { change(it => it.text = text) }

pub fn set_severity(severity: Severity) { change(it => it.severity = severity) }

pub fn set_shows(device: Device, shows: Bool) {
  @has_chosen_devices = true
  change(it => it.shows.on(device) = shows)
}

pub fn set_author(name: Str) { @saved_author.set(name) }

fn change(make_change: fn(edit Wording)) {
  if edit @wording is some(begun) { make_change(edit begun) }
}

pub action submit() {
  skip if running

  finished = copy @wording else return
  if not finished.is_complete() { return }
  id = @original?.id else page.uuid()
  if @original is some(seen) {
    if not await save_edit(copy seen, finished) { return }
  } else {
    signature = if @author.is_blank() { "Anonymous" } else { @author.trim() }
    remarks.add(Remark(id, signature, finished))
  }

  close()
  screen_number = catalog.screen_number_of(finished.element) else return viewport.show_changes()
  viewport.show_screen(screen_number)
  pins.choose(id)
}

// Returns false if the remark has changed since it was seen, and the reviewer won't replace that.
fn save_edit(take seen: Remark, finished: Wording) -> Bool {
  loop {
    remarks.revise(seen, finished) catch reworded {
      if not await may_replace(reworded.latest) { return false }
      seen = reworded.latest
      continue
    }

    return true
  }
}

fn may_replace(latest: Remark) -> Bool {
  devices = in_words(Device.all.filter(device => latest.status.on(device) != :unaffected))
  await dialog.confirm(
    "Remark {latest.number} has changed since you began. Replace it?",
    detail: "It now says “{latest.text}” ({latest.severity.label}, for {devices}, on {latest.path()})",
    accept: "Replace",
    decline: "Keep writing",
    is_destructive: true,
  )
}

// Asks first, if there are words to lose.
pub action cancel() {
  skip if running

  if not @has_new_words or await may_discard() { close() }
}

// Deleting a remark ends its editing, and Undo wouldn't bring back words that were never saved.
pub action delete(remark: Remark) {
  skip if running

  if @original?.id == remark.id {
    if @has_new_words and not await may_discard() { return }
    close()
  }

  remarks.delete(remark)
}

fn may_discard() -> Bool {
  await dialog.confirm(
    "Discard what you've written?",
    accept: "Discard",
    decline: "Keep writing",
    is_destructive: true,
  )
}

fn close() {
  @original = none
  @wording = none
  @has_chosen_devices = false
}
