// All of a team's remarks. This is the value that's saved, undone and sent to a teammate.
import json { Json }
import ./component { Component }
import ./device { Device }
import ./joining { Join, without }
import ./remark { Remark, Status, Wording }
import ./screen { Screen, component_of }

// `ever_deleted` has the id of each remark that was deleted in this copy, even one that's back now.
pub type Review {
  pub readonly remarks: List<Remark>,
  pub readonly last_number: Int,
  pub readonly ever_deleted: Set<Text> = Set(),
  pub readonly joins: List<Join> = [],
}
  // No two remarks have the same id, and no two pins have the same number.
  // allow(slow-guard): remarks are written by hand, so a review has some hundreds at most.
  claim every later in 0..@remarks.size {
    every earlier in 0..later {
      @remarks[earlier].id != @remarks[later].id
        and @remarks[earlier].number < @remarks[later].number
    }
  }
  claim every remark in @remarks { remark.number <= @last_number }
  // No remark is in two joins, and a join has only remarks that are here.
  // allow(slow-guard): as above.
  claim every later in 0..@joins.size {
    every earlier in 0..later { not @joins[earlier].ids.has_any(@joins[later].ids) }
  }
  // allow(slow-guard): as above.
  claim every join in @joins {
    every id in join.ids.keys() {
      any remark in @remarks { remark.id == id }
    }
  }

pub Review is Json

pub fn Review.new() -> Review { Review { remarks: [], last_number: 0 } }

pub fn Review.has(self, id: Str) -> Bool { @remarks.any(remark => remark.id == id) }

// Gives the remark the next number. Returns false, and adds nothing, if it's here already.
pub fn Review.add(edit self, remark: Remark) -> ignorable Bool {
  require remark.is_complete()
  claim result == (old @remarks).all(other => other.id != remark.id)
  claim if result {
    @remarks == old @remarks + [Remark { ..remark, number: @last_number }]
  }

  claim if result { @last_number == old @last_number + 1 } else { identical(self, old self) }
  claim identical(@ever_deleted, old @ever_deleted) and identical(@joins, old @joins)
  claim @keeps_joins_fit(old self)

  if @remarks.any(other => other.id == remark.id) { return false }
  @last_number += 1
  @remarks.push(Remark { ..remark, number: @last_number })
  true
}

spec fn new_to(ours: Review, theirs: [Remark]) -> [Remark] {
  theirs.filter(
    remark => ours.remarks.all(other => other.id != remark.id)
      and not ours.ever_deleted.has(remark.id)
  )
}

// Their remark with this number has no words or no device.
pub data IncompleteRemark { number: Int }

// Adds those of a teammate's remarks that aren't here, and weren't deleted here. If one of those is
// incomplete, it fails and adds none, so that no remark goes missing unnoticed.
pub fn Review.merge(edit self, theirs: Review) {
  spec arrivals = new_to(old self, theirs.remarks)
  claim succeeds == arrivals.all(remark => remark.is_complete())
  claim if fails { identical(self, old self) }
  claim every remark in @remarks { remark.is_complete() or (old @remarks).has(remark) }

  // Neither side loses a remark, and what they've deleted counts for nothing here.
  claim @remarks.size >= old @remarks.size and every i, ours in old @remarks { @remarks[i] == ours }
  claim fails or every remark in theirs.remarks {
    @remarks.any(other => other.id == remark.id) or @ever_deleted.has(remark.id)
  }

  claim identical(@ever_deleted, old @ever_deleted)

  // Nothing is joined or separated.
  claim identical(@joins, old @joins)
  claim @keeps_joins_fit(old self)

  // Nothing that was deleted comes back.
  claim every remark in @remarks {
    (old @remarks).has(remark) or not @ever_deleted.has(remark.id)
  }

  // Just their new remarks arrive, in their order, and nothing changes in one but its number.
  claim fails or @remarks.size == old @remarks.size + arrivals.size
  claim fails or @last_number == old @last_number + arrivals.size
  claim fails or every i, sent in arrivals {
    arrived = @remarks[old @remarks.size + i]
    arrived.number == old @last_number + 1 + i
      and arrived == Remark { ..sent, number: arrived.number }
  }

  unseen = theirs.remarks.filter(
    remark => @remarks.all(other => other.id != remark.id) and not @ever_deleted.has(remark.id)
  )
  for remark in unseen {
    if not remark.is_complete() { fail IncompleteRemark { number: remark.number } }
  }

  for done, remark in unseen {
    invariant @remarks.size == old @remarks.size + done and @last_number == old @last_number + done
    invariant every i in 0..done {
      arrived = @remarks[old @remarks.size + i]
      arrived.number == old @last_number + 1 + i
        and arrived == Remark { ..unseen[i], number: arrived.number }
    }

    @add(remark)
  }
}

pub fn Review.remove(edit self, id: Str) {
  claim @remarks == (old @remarks).filter(remark => remark.id != id)

  // Its number isn't given out again.
  claim @last_number == old @last_number
  claim @remembers_what_left(old self)
  claim identical(@joins, without(old @joins, Set.of([id])))
  claim @keeps_joins_fit(old self)

  @separate(id)
  position = @remarks.find_where(remark => remark.id == id) else return
  _ = @remarks.remove(position)
  @ever_deleted.add(id)
}

// Deletes every remark, and numbers the next one 1.
pub fn Review.clear(edit self) {
  claim @remarks.is_empty() and @joins.is_empty() and @last_number == 0
  claim @remembers_what_left(old self)

  for remark in @remarks { @ever_deleted.add(remark.id) }
  @remarks.clear()
  @joins.clear()
  @last_number = 0
}

spec fn Review.remembers_what_left(self, before: Review) -> Bool {
  every id: Text {
    @ever_deleted.has(id) == (before.ever_deleted.has(id) or (before.has(id) and not @has(id)))
  }
}

// Numbers the remarks with these ids from 1, in this order, and then the rest in the order that
// they're in. Returns how many got a new number.
pub fn Review.renumber(edit self, first: [Text]) -> Int {
  claim @differs_only_in_numbers(old self)
  claim @keeps_joins_fit(old self)

  // The numbers run from 1 with no gap, and the next is the one after the highest.
  claim @last_number == @remarks.size and every i, remark in @remarks { remark.number == i + 1 }
  claim if first.all_distinct(id => id) and first.all(id => (old self).has(id)) {
    first.size <= @remarks.size and every i, id in first { @remarks[i].id == id }
  }

  claim every later in 0..@remarks.size {
    every earlier in 0..later {
      first.has(@remarks[earlier].id)
        or (old self).number_of(@remarks[earlier].id) < (old self).number_of(@remarks[later].id)
    }
  }

  claim result == @remarks.count(remark => remark.number != (old self).number_of(remark.id))

  ordered = @remarks.sorted_by(remark => first.find(remark.id) else first.size)
  prove if first.all_distinct(id => id) and first.all(id => @has(id)) {
    first.size <= ordered.size and every i, id in first { ordered[i].id == id }
  } by {
    come_first(ordered, first, first.size)
  }

  @remarks = List.filled_by(ordered.size, i => Remark { ..ordered[i], number: i + 1 })
  @last_number = ordered.size
  var changed = 0
  for i, remark in ordered {
    invariant changed == @remarks[..i].count(now => now.number != (old self).number_of(now.id))

    if remark.number != i + 1 { changed += 1 }
  }

  changed
}

proof fn come_first(ordered: [Remark], first: [Text], count: Int) {
  require 0 <= count <= first.size and first.all_distinct(id => id)
  require ordered.all_distinct(remark => remark.id)
  require every id in first { ordered.any(remark => remark.id == id) }
  require every later in 0..ordered.size {
    every earlier in 0..later {
      (first.find(ordered[earlier].id) else first.size)
        <= (first.find(ordered[later].id) else first.size)
    }
  }

  claim count <= ordered.size and every i in 0..count { ordered[i].id == first[i] }

  if count == 0 { return }
  come_first(ordered, first, count - 1)
}

pub spec fn Review.number_of(self, id: Str) -> Int {
  claim every remark in @remarks { remark.id != id or result == remark.number }

  @remarks.first_where(remark => remark.id == id)?.number else 0
}

pub spec fn Review.differs_only_in_numbers(self, before: Review) -> Bool {
  @remarks.size == before.remarks.size
    and identical(@joins, before.joins)
    and identical(@ever_deleted, before.ever_deleted)
    and every was in before.remarks {
      any now in @remarks { now == Remark { ..was, number: now.number } }
    }
    and every now in @remarks {
      any was in before.remarks { now == Remark { ..was, number: now.number } }
    }
}

// This review began as `origin`, so whichever of those remarks it lacks must have been deleted.
pub fn Review.note_deletions_since(edit self, origin: Review) {
  claim @remarks == old @remarks and @last_number == old @last_number
  claim identical(@joins, old @joins)

  for remark in origin.remarks {
    if not @has(remark.id) { @ever_deleted.add(remark.id) }
  }
}

// No file brings back a remark that was deleted.
pub proof fn stays_deleted(before: Review, id: Str, theirs: Review) {
  require before.has(id)
  claim not after_delete_and_merge(before, id, theirs).has(id)
}

fn after_delete_and_merge(take review: Review, id: Str, theirs: Review) -> Review {
  review.remove(id)
  review.merge(theirs) catch _ {}
  review
}

// The remark was changed while it was being edited, by another tab or by Undo.
pub data Reworded { latest: Remark }

// `seen` is the remark as its editor last saw it. Returns false if it has been deleted since.
pub fn Review.revise(edit self, screens: [Screen], seen: Remark, wording: Wording) -> Bool {
  require wording.is_complete()
  spec id = seen.id
  claim fails
    == any before in old @remarks { before.id == id and before.wording() != seen.wording() }
  claim if fails { identical(self, old self) }
  claim fails or result == (old @remarks).any(remark => remark.id == id)
  claim @remarks.size == old @remarks.size and @last_number == old @last_number
  claim identical(@ever_deleted, old @ever_deleted)
  claim fails or every i, before in old @remarks {
    if before.id == id {
      @remarks[i].is_revision_of(before, wording)
    } else {
      @remarks[i] == before
    }
  }

  // Editing never leaves a remark without words or a device, and never resolves anything.
  claim fails or every remark in @remarks { remark.id != id or remark.is_complete() }
  claim every i, before in old @remarks {
    every device: Device {
      if @remarks[i].status.on(device) == :resolved { before.status.on(device) == :resolved }
    }
  }

  // Nobody's words, element, severity or devices are replaced by someone who hasn't seen them.
  claim every i, before in old @remarks {
    @remarks[i] == before or before.wording() == seen.wording()
  }

  // It leaves its joined change just when it's moved to another component.
  spec is_moved = component_of(screens, seen.element) != component_of(screens, wording.element)
  claim fails
    or if result and is_moved {
      identical(@joins, without(old @joins, Set.of([id])))
    } else {
      identical(@joins, old @joins)
    }

  claim if (old self).joins_fit(screens) { @joins_fit(screens) }

  position = @remarks.find_where(remark => remark.id == seen.id) else return false
  if @remarks[position].wording() != seen.wording() { fail Reworded { latest: @remarks[position] } }
  if component_of(screens, seen.element) != component_of(screens, wording.element) {
    @separate(seen.id)
  }

  @remarks[position].revise(wording)
  true
}

pub fn Review.set_resolved(edit self, id: Str, device: Device, is_resolved: Bool) {
  claim @remarks.size == old @remarks.size and @last_number == old @last_number
  claim identical(@ever_deleted, old @ever_deleted) and identical(@joins, old @joins)
  claim @keeps_joins_fit(old self)

  // The remark is resolved or reopened on that device, if the problem shows there. No other
  // remark changes.
  claim every i, before in old @remarks {
    if before.id == id and before.status.on(device) != :unaffected {
      @remarks[i].status.on(device) == if is_resolved { Status.resolved } else { Status.open }
    } else {
      @remarks[i] == before
    }
  }

  // Nothing is closed on another device, behind anyone's back.
  claim every i, before in old @remarks {
    every other: Device {
      other == device or @remarks[i].status.on(other) == before.status.on(other)
    }
  }

  claim every i, before in old @remarks {
    @remarks[i] == Remark { ..before, status: @remarks[i].status }
  }

  position = @remarks.find_where(remark => remark.id == id) else return
  @remarks[position].set_resolved(device, is_resolved)
}

// Resolves or reopens each of a join's remarks on one device, if its problem shows there.
pub fn Review.set_join_resolved(edit self, join: Join, device: Device, is_resolved: Bool) {
  claim @remarks.size == old @remarks.size and @last_number == old @last_number
  claim identical(@ever_deleted, old @ever_deleted) and identical(@joins, old @joins)
  claim @keeps_joins_fit(old self)
  claim every i, before in old @remarks {
    if join.ids.has(before.id) and before.status.on(device) != :unaffected {
      @remarks[i].status.on(device) == if is_resolved { Status.resolved } else { Status.open }
    } else {
      @remarks[i] == before
    }
  }

  // Nothing is closed on another device, or in a remark outside the join.
  claim every i, before in old @remarks {
    @remarks[i] == Remark { ..before, status: @remarks[i].status } and every other: Device {
      (other == device and join.ids.has(before.id))
        or @remarks[i].status.on(other) == before.status.on(other)
    }
  }

  for edit remark in @remarks {
    if join.ids.has(remark.id) { remark.set_resolved(device, is_resolved) }
  }
}

pub fn Review.join_of(self, id: Str) -> Join? {
  claim (result is none) == @joins.all(join => not join.ids.has(id))
  claim if result is some(join) { @joins.has(join) and join.ids.has(id) }

  @joins.first_where(join => join.ids.has(id))
}

// The joins that have any of these remarks.
pub fn Review.joins_with(self, ids: Set<Text>) -> List<Join> {
  claim every join in @joins {
    result.has(join) == any id in ids { join.ids.has(id) }
  }

  @joins.filter(join => join.ids.has_any(ids))
}

// These remarks, in order of number.
pub fn Review.among(self, ids: Set<Text>) -> List<Remark> {
  @remarks.filter(remark => ids.has(remark.id))
}

pub spec fn Review.are_of_one_component(self, screens: [Screen], ids: Set<Text>) -> Bool {
  every a in @remarks {
    every b in @remarks {
      if ids.has(a.id) and ids.has(b.id) {
        component_of(screens, a.element) == component_of(screens, b.element)
          and component_of(screens, a.element) != :removed
      }
    }
  }
}

// This isn't on the type, since a saved review could then no longer be read once the mockups
// change.
pub spec fn Review.joins_fit(self, screens: [Screen]) -> Bool {
  every join in @joins { @are_of_one_component(screens, join.ids) }
}

spec fn Review.keeps_joins_fit(self, before: Review) -> Bool {
  every screens: List<Screen> {
    if before.joins_fit(screens) { @joins_fit(screens) }
  }
}

pub fn Review.can_join(self, screens: [Screen], ids: Set<Text>) -> Bool {
  claim result
    == (ids.size >= 2 and ids.all(id => @has(id)) and @are_of_one_component(screens, ids))

  components = @among(ids).map(remark => component_of(screens, remark.element))
  ids.size >= 2
    and ids.all(id => @has(id))
    and components.all(component => component == components[0] and component != :removed)
}

pub data CannotJoin {}

// Makes just these remarks one change, and takes them out of any other. If they're one already,
// that only changes its title.
pub fn Review.join(edit self, screens: [Screen], wanted: Join) {
  claim succeeds == (old self).can_join(screens, wanted.ids)
  claim if fails { identical(self, old self) }
  claim @differs_only_in_joins(old self)
  claim fails
    or if (old @joins).has(wanted) {
      identical(@joins, old @joins)
    } else {
      identical(@joins, without(old @joins, wanted.ids) + [wanted])
    }

  claim if (old self).joins_fit(screens) { @joins_fit(screens) }

  if not @can_join(screens, wanted.ids) { fail CannotJoin {} }
  if @joins.has(wanted) { return }
  @joins = without(@joins, wanted.ids) + [wanted]
}

pub fn Review.separate(edit self, id: Str) {
  claim @differs_only_in_joins(old self)
  claim identical(@joins, without(old @joins, Set.of([id])))
  claim @keeps_joins_fit(old self)
  claim every join in @joins { not join.ids.has(id) }

  @joins = without(@joins, Set.of([id]))
}

pub spec fn Review.differs_only_in_joins(self, before: Review) -> Bool {
  identical(@remarks, before.remarks)
    and @last_number == before.last_number
    and identical(@ever_deleted, before.ever_deleted)
}

// The mockups may have changed since this was saved. Each join keeps its remarks in the component
// that has most of them.
pub fn Review.fit_joins(edit self, screens: [Screen]) {
  claim @differs_only_in_joins(old self) and @joins_fit(screens)

  var strays = Set<Text>()
  for done, join in @joins {
    invariant every i in 0..done { @fits_without(screens, @joins[i], strays) }

    strays.add_all(@strays_in(screens, join))
  }

  @joins = without(@joins, strays)
}

fn Review.strays_in(self, screens: [Screen], join: Join) -> Set<Text> {
  claim @fits_without(screens, join, result)

  joined = @among(join.ids)
  components = joined.map(remark => component_of(screens, remark.element))
  usual = Component.all
    .filter(component => component != :removed)
    .max_by(component => components.count(other => other == component))
  var strays = Set<Text>()
  for done, remark in joined {
    invariant every i in 0..done {
      strays.has(joined[i].id) or usual == component_of(screens, joined[i].element)
    }

    if usual != component_of(screens, remark.element) { strays.add(remark.id) }
  }

  strays
}

spec fn Review.fits_without(self, screens: [Screen], join: Join, strays: Set<Text>) -> Bool {
  every a in @remarks {
    every b in @remarks {
      if join.ids.has(a.id)
          and join.ids.has(b.id)
          and not strays.has(a.id)
          and not strays.has(b.id) {
        component_of(screens, a.element) == component_of(screens, b.element)
          and component_of(screens, a.element) != :removed
      }
    }
  }
}
