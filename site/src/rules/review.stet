// All of a team's remarks. This is the value that's saved, undone and sent to a teammate.
// This file adds, edits and resolves a remark, and its parts in review/ do the rest.
import json { Json }
import ./component { Component }
import ./device { Device }
import ./joining { Join, without }
import ./remark { Remark, Status, Wording }
import ./screen { Screen, component_of }

part review/deleting, review/merging, review/joins, review/numbers

// `ever_deleted` has the id of each remark that was deleted in this copy, even one that's back now.
pub type Review {
  pub readonly remarks: List<Remark>,
  pub readonly last_number: Int,
  pub readonly ever_deleted: Set<Text> = Set(),
  pub readonly joins: List<Join> = [],
}
  // No two remarks have the same id, and no two pins have the same number.
  // allow(slow-guard): remarks are written by hand, so a review has some hundreds at most.
  claim every later in 0..@remarks.size {
    every earlier in 0..later {
      @remarks[earlier].id != @remarks[later].id
        and @remarks[earlier].number < @remarks[later].number
    }
  }
  claim every remark in @remarks { remark.number <= @last_number }
  // No remark is in two joins, and a join has only remarks that are here.
  // allow(slow-guard): as above.
  claim every later in 0..@joins.size {
    every earlier in 0..later { not @joins[earlier].ids.has_any(@joins[later].ids) }
  }
  // allow(slow-guard): as above.
  claim every join in @joins {
    every id in join.ids.keys() {
      any remark in @remarks { remark.id == id }
    }
  }

pub Review is Json

pub fn Review.new() -> Review { Review { remarks: [], last_number: 0 } }

pub fn Review.has(self, id: Str) -> Bool { @remarks.any(remark => remark.id == id) }

// These remarks, in order of number.
pub fn Review.among(self, ids: Set<Text>) -> List<Remark> {
  @remarks.filter(remark => ids.has(remark.id))
}

// Gives the remark the next number. Returns false, and adds nothing, if it's here already.
pub fn Review.add(edit self, remark: Remark) -> ignorable Bool {
  require remark.is_complete()
  claim result == (old @remarks).all(other => other.id != remark.id)
  claim if result {
    @remarks == old @remarks + [Remark { ..remark, number: @last_number }]
  }

  claim if result { @last_number == old @last_number + 1 } else { identical(self, old self) }
  claim identical(@ever_deleted, old @ever_deleted) and identical(@joins, old @joins)
  claim @keeps_joins_fit(old self)

  if @remarks.any(other => other.id == remark.id) { return false }
  @last_number += 1
  @remarks.push(Remark { ..remark, number: @last_number })
  true
}

// The remark was changed while it was being edited, by another tab or by Undo.
pub data Reworded { latest: Remark }

// `seen` is the remark as its editor last saw it. Returns false if it has been deleted since.
pub fn Review.revise(edit self, screens: [Screen], seen: Remark, wording: Wording) -> Bool {
  require wording.is_complete()
  spec id = seen.id
  claim fails
    == any before in old @remarks { before.id == id and before.wording() != seen.wording() }
  claim if fails { identical(self, old self) }
  claim fails or result == (old @remarks).any(remark => remark.id == id)
  claim @remarks.size == old @remarks.size and @last_number == old @last_number
  claim identical(@ever_deleted, old @ever_deleted)
  claim fails or every i, before in old @remarks {
    if before.id == id {
      @remarks[i].is_revision_of(before, wording)
    } else {
      @remarks[i] == before
    }
  }

  // Editing never leaves a remark without words or a device, and never resolves anything.
  claim fails or every remark in @remarks { remark.id != id or remark.is_complete() }
  claim every i, before in old @remarks {
    every device: Device {
      if @remarks[i].status.on(device) == :resolved { before.status.on(device) == :resolved }
    }
  }

  // Nobody's words, element, severity or devices are replaced by someone who hasn't seen them.
  claim every i, before in old @remarks {
    @remarks[i] == before or before.wording() == seen.wording()
  }

  // It leaves its joined change just when it's moved to another component.
  spec is_moved = component_of(screens, seen.element) != component_of(screens, wording.element)
  claim fails
    or if result and is_moved {
      identical(@joins, without(old @joins, Set.of([id])))
    } else {
      identical(@joins, old @joins)
    }

  claim if (old self).joins_fit(screens) { @joins_fit(screens) }

  position = @remarks.find_where(remark => remark.id == seen.id) else return false
  if @remarks[position].wording() != seen.wording() { fail Reworded { latest: @remarks[position] } }
  if component_of(screens, seen.element) != component_of(screens, wording.element) {
    @separate(seen.id)
  }

  @remarks[position].revise(wording)
  true
}

pub fn Review.set_resolved(edit self, id: Str, device: Device, is_resolved: Bool) {
  claim @remarks.size == old @remarks.size and @last_number == old @last_number
  claim identical(@ever_deleted, old @ever_deleted) and identical(@joins, old @joins)
  claim @keeps_joins_fit(old self)

  // The remark is resolved or reopened on that device, if the problem shows there. No other
  // remark changes.
  claim every i, before in old @remarks {
    if before.id == id and before.status.on(device) != :unaffected {
      @remarks[i].status.on(device) == if is_resolved { Status.resolved } else { Status.open }
    } else {
      @remarks[i] == before
    }
  }

  // Nothing is closed on another device, behind anyone's back.
  claim every i, before in old @remarks {
    every other: Device {
      other == device or @remarks[i].status.on(other) == before.status.on(other)
    }
  }

  claim every i, before in old @remarks {
    @remarks[i] == Remark { ..before, status: @remarks[i].status }
  }

  position = @remarks.find_where(remark => remark.id == id) else return
  @remarks[position].set_resolved(device, is_resolved)
}
