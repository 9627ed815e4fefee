// One piece of feedback, and where it stands on each device.
import json { Json }
import ./device { Device, PerDevice, in_words }

// The most severe comes first.
pub table Severity | label: Str | meaning: Str {
  blocker          | "Blocker"  | "People can't get past it"
  major            | "Major"    | "It slows or misleads people"
  minor            | "Minor"    | "It's noticeable, but does little harm"
  polish           | "Polish"   | "It would be nicer another way"
}

claim Int(Severity.blocker) < Int(Severity.major) < Int(Severity.minor) < Int(Severity.polish)

pub type Status = unaffected | open | resolved

// `element` is the id of what the remark is pinned to. `id` is the same in every copy of a review,
// while `number` is the short name that this copy shows on the pin.
pub data Remark {
  key id: Text,
  number: Int = 0,
  element: Text,
  author: Text,
  text: Text,
  severity: Severity,
  status: PerDevice<Status>,
}

pub Remark is Json

// Its element's id, for people to read.
pub fn Remark.path(self) -> Text { @element.replace("/", " › ") }

pub fn Remark.element_name(self) -> Text { @element.cut_last('/').1 else @element }

pub fn Remark.devices(self, status: Status) -> List<Device> {
  claim every device: Device { result.has(device) == (@status.on(device) == status) }

  Device.all.filter(device => @status.on(device) == status)
}

pub fn Remark.is_open(self) -> Bool {
  claim result == any device: Device { @status.on(device) == :open }

  @status.phone == :open or @status.tablet == :open or @status.desktop == :open
}

pub fn Remark.is_resolved(self) -> Bool {
  // A remark counts as resolved only if someone resolved it.
  claim result == (not @is_open() and any device: Device { @status.on(device) == :resolved })

  not @is_open() and @wording().has_device()
}

// A remark needs words and a device. That isn't on its type, since a review that was saved with one
// that lacks them could then no longer be read.
pub fn Remark.is_complete(self) -> Bool {
  claim result
    == (not @text.is_blank() and any device: Device { @status.on(device) != :unaffected })

  @wording().is_complete()
}

// As in "Open on tablet and desktop, resolved on phone".
pub fn Remark.standing(self) -> Text {
  match (in_words(@devices(:open)), in_words(@devices(:resolved))) {
    ("", "") => "No device is ticked"
    (open, "") => "Open on {open}"
    ("", resolved) => "Resolved on {resolved}"
    (open, resolved) => "Open on {open}, resolved on {resolved}"
  }
}

// A device where the remark is open, or else one where it was.
pub fn Remark.best_seen_on(self) -> Device {
  (@devices(:open) + @devices(:resolved)).first() else :desktop
}

// Resolves or reopens the remark on one device, if the problem shows there.
pub fn Remark.set_resolved(edit self, device: Device, is_resolved: Bool) {
  claim every other: Device {
    other == device or @status.on(other) == (old @status).on(other)
  }

  claim identical(self, Remark { ..old self, status: @status })

  if @status.on(device) == :unaffected { return }
  @status.on(device) = if is_resolved { :resolved } else { :open }
}

// What a reviewer fills in, to write a remark or to revise one.
pub data Wording { element: Text, text: Text, severity: Severity, shows: PerDevice<Bool> }

pub fn Wording.has_device(self) -> Bool { @shows.phone or @shows.tablet or @shows.desktop }

pub fn Wording.is_complete(self) -> Bool { not @text.is_blank() and @has_device() }

pub spec fn Remark.says(self, wording: Wording) -> Bool {
  @element == wording.element and @text == wording.text.trim() and @severity == wording.severity
}

pub fn Remark.new(id: Str, author: Str, wording: Wording) -> Remark {
  claim result.id == id and result.author == author and result.says(wording)
  claim result.is_complete() == wording.is_complete()
  claim every device: Device {
    result.status.on(device)
      == if wording.shows.on(device) { Status.open } else { Status.unaffected }
  }

  Remark {
    id,
    author,
    element: wording.element,
    text: wording.text.trim(),
    severity: wording.severity,
    status: wording.shows.map(shows => revised(:unaffected, shows)),
  }
}

pub fn Remark.wording(self) -> Wording {
  claim result.element == @element and result.text == @text and result.severity == @severity
  claim every device: Device {
    result.shows.on(device) == (@status.on(device) != :unaffected)
  }

  shows = @status.map(status => status != :unaffected)
  Wording { element: @element, text: @text, severity: @severity, shows }
}

// An unticked device is no longer affected, a newly ticked one is open, and the rest stay as is.
pub spec fn Remark.is_revision_of(self, before: Remark, wording: Wording) -> Bool {
  @says(wording)
    and (@id, @number, @author) == (before.id, before.number, before.author)
    and every device: Device {
      @status.on(device)
        == if not wording.shows.on(device) {
          Status.unaffected
        } else if before.status.on(device) == :unaffected {
          Status.open
        } else {
          before.status.on(device)
        }
    }
}

pub fn Remark.revise(edit self, wording: Wording) {
  claim @is_revision_of(old self, wording)
  claim @is_complete() == wording.is_complete()

  // Rewording a remark neither resolves nor reopens it on a device that it's still about.
  claim every device: Device {
    if wording.shows.on(device) and (old @status).on(device) != :unaffected {
      @status.on(device) == (old @status).on(device)
    }
  }

  @element = wording.element
  @text = wording.text.trim()
  @severity = wording.severity
  @status.phone = revised(@status.phone, wording.shows.phone)
  @status.tablet = revised(@status.tablet, wording.shows.tablet)
  @status.desktop = revised(@status.desktop, wording.shows.desktop)
}

table revised(status: Status, shows: Bool) -> Status {
  _         | false => :unaffected
  :resolved | true  => :resolved
  _         | true  => :open
}
