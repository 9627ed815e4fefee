// How a teammate's copy of a review differs from ours. Nobody can tell which is right, so each
// difference is listed, to be taken or left.
import ./device { Device }
import ./joining { Join, Joining, without }
import ./remark { Remark, Wording }
import ./review { Review }
import ./screen { Screen, component_of }

// A row of Share. Each case has a list of its own.
pub type Difference =
  | edited(ours: Remark, theirs: Remark)
  | resolved_or_reopened(ours: Remark, theirs: Remark, device: Device)
  | deleted(theirs: Remark)
  | joined(Joining)

// It's none for a join, which is about several.
fn Difference.remark_id(self) -> Text? {
  match self {
    :edited(_, theirs) | :resolved_or_reopened(_, theirs, _) | :deleted(theirs) => theirs.id
    :joined(_) => none
  }
}

pub fn Difference.is_fit_to_take(self) -> Bool {
  match self {
    :edited(_, theirs) | :deleted(theirs) => theirs.is_complete()
    :resolved_or_reopened(ours, theirs, device) =>
      theirs.is_complete() and disagree_on(device, ours, theirs)
    :joined(_) => true
  }
}

// These are two versions of one remark, and theirs is fit to be offered.
spec fn are_versions(ours: Remark, theirs: Remark, here: Review, file: Review) -> Bool {
  here.remarks.has(ours)
    and file.remarks.has(theirs)
    and ours.id == theirs.id
    and theirs.is_complete()
}

spec fn is_worded_otherwise(ours: Remark, theirs: Remark) -> Bool {
  ours.text.trim() != theirs.text.trim()
    or ours.element != theirs.element
    or ours.severity != theirs.severity
    or any device: Device {
      (ours.status.on(device) == :unaffected) != (theirs.status.on(device) == :unaffected)
    }
}

pub fn edited(here: Review, file: Review) -> List<Difference> {
  claim every listed in result {
    listed is :edited(ours, theirs)
      and are_versions(ours, theirs, here, file)
      and is_worded_otherwise(ours, theirs)
  }

  claim every ours in here.remarks {
    every theirs in file.remarks {
      if are_versions(ours, theirs, here, file) and is_worded_otherwise(ours, theirs) {
        result.has(:edited(ours, theirs))
      }
    }
  }

  var found = List<Difference>()
  for ours in here.remarks {
    theirs = usable_version(ours, file) else continue
    if as_saved(ours) != as_saved(theirs) { found.push(:edited(ours, theirs)) }
  }

  found
}

// An edit trims its words, so spaces around them are no difference that could be taken.
fn as_saved(remark: Remark) -> Wording { Wording { ..remark.wording(), text: remark.text.trim() } }

pub fn resolved_or_reopened(here: Review, file: Review) -> List<Difference> {
  claim every listed in result {
    listed is :resolved_or_reopened(ours, theirs, device)
      and are_versions(ours, theirs, here, file)
      and disagree_on(device, ours, theirs)
  }

  claim every ours in here.remarks {
    every theirs in file.remarks {
      every device: Device {
        if are_versions(ours, theirs, here, file) and disagree_on(device, ours, theirs) {
          result.has(:resolved_or_reopened(ours, theirs, device))
        }
      }
    }
  }

  var found = List<Difference>()
  for ours in here.remarks {
    theirs = usable_version(ours, file) else continue
    for device in Device.all {
      if disagree_on(device, ours, theirs) {
        found.push(:resolved_or_reopened(ours, theirs, device))
      }
    }
  }

  found
}

pub fn disagree_on(device: Device, ours: Remark, theirs: Remark) -> Bool {
  spec statuses = [ours.status.on(device), theirs.status.on(device)]
  claim result == (statuses.has(:open) and statuses.has(:resolved))

  (ours.status.on(device), theirs.status.on(device)) is (:open, :resolved) | (:resolved, :open)
}

fn usable_version(ours: Remark, file: Review) -> Remark? {
  file.remarks.first_where(theirs => theirs.id == ours.id and theirs.is_complete())
}

pub fn deleted(here: Review, file: Review) -> List<Difference> {
  claim every listed in result { listed is :deleted(theirs) and file.remarks.has(theirs) }
  claim every theirs in file.remarks {
    result.has(:deleted(theirs))
      == (theirs.is_complete()
        and here.ever_deleted.has(theirs.id)
        and here.remarks.all(ours => ours.id != theirs.id))
  }

  var found = List<Difference>()
  for theirs in file.remarks {
    is_deleted = here.ever_deleted.has(theirs.id) and not here.has(theirs.id)
    if is_deleted and theirs.is_complete() { found.push(:deleted(theirs)) }
  }

  found
}

// Their joined changes that could be made here and haven't been, by our lowest number in each.
pub fn joined(screens: [Screen], here: Review, file: Review) -> List<Difference> {
  claim every listed in result {
    listed is :joined(row) and is_offered(screens, here, file, row)
  }

  claim every theirs in file.joins {
    not is_due(screens, here, file, theirs) or any listed in result {
      listed is :joined(row) and is_row_for(screens, here, file, theirs, row)
    }
  }

  var found = List<Joining>()
  for done, theirs in file.joins {
    invariant every row in found { is_offered(screens, here, file, row) }
    invariant every i in 0..done {
      not is_due(screens, here, file, file.joins[i])
        or any row in found { is_row_for(screens, here, file, file.joins[i], row) }
    }

    ids = shared_part(screens, here, file, theirs)
    if not here.can_join(screens, ids) { continue }
    join = Join { title: theirs.title.trim(), ids }
    if not here.joins.has(join) { found.push(Joining { join, altered: here.joins_with(ids) }) }
  }

  found.sorted_by(row => here.among(row.join.ids)[0].number).map(row => Difference.joined(row))
}

spec fn is_offered(screens: [Screen], here: Review, file: Review, row: Joining) -> Bool {
  identical(row.altered, here.joins_with(row.join.ids))
    and here.can_join(screens, row.join.ids)
    and not here.joins.has(row.join)
    and any theirs in file.joins { is_row_for(screens, here, file, theirs, row) }
}

// What we share of their join could be made here, and isn't a change of ours with that title.
spec fn is_due(screens: [Screen], here: Review, file: Review, theirs: Join) -> Bool {
  ids = shared_part(screens, here, file, theirs)
  here.can_join(screens, ids)
    and not here.joins.any(ours => ours.title == theirs.title.trim() and ours.ids == ids)
}

spec fn is_row_for(
  screens: [Screen],
  here: Review,
  file: Review,
  theirs: Join,
  row: Joining,
) -> Bool {
  row.join.title == theirs.title.trim() and row.join.ids == shared_part(screens, here, file, theirs)
}

// The ids of those of their join's remarks that we have under the same component as they do.
fn shared_part(screens: [Screen], here: Review, file: Review, join: Join) -> Set<Text> {
  claim every id: Text {
    result.has(id)
      == (join.ids.has(id) and any ours in here.remarks {
        ours.id == id and any theirs in file.remarks {
          theirs.id == id and are_under_one_component(screens, ours, theirs)
        }
      })
  }

  versions = file.among(join.ids)
  shared = here.among(join.ids).filter(
    ours => versions.any(
      theirs => theirs.id == ours.id and are_under_one_component(screens, ours, theirs)
    )
  )
  Set.of(shared.map(ours => ours.id))
}

fn are_under_one_component(screens: [Screen], ours: Remark, theirs: Remark) -> Bool {
  component = component_of(screens, ours.element)
  component != :removed and component == component_of(screens, theirs.element)
}

// A remark counts once, however many rows it has.
pub fn count_differing(here: Review, file: Review) -> Int {
  listed = edited(here, file) + resolved_or_reopened(here, file)
  Set.of(listed.filter_map(difference => difference.remark_id())).size
}

// Like any edit, this fails if our remark has been reworded since the difference was listed. Like
// any join, it fails if those remarks can no longer be joined.
pub fn take_theirs(edit here: Review, screens: [Screen], difference: Difference) {
  require difference.is_fit_to_take()
  claim fails == match difference {
    :edited(seen, _) => any before in old here.remarks {
      before.id == seen.id and before.wording() != seen.wording()
    }
    :joined(row) => not (old here).can_join(screens, row.join.ids)
    else => false
  }

  claim if fails { identical(here, old here) }
  claim identical(here.ever_deleted, old here.ever_deleted)
  claim if (old here).joins_fit(screens) { here.joins_fit(screens) }
  claim difference is :joined(_)
    or identical(here.joins, old here.joins)
    or (difference is :edited(ours, theirs)
      and component_of(screens, ours.element) != component_of(screens, theirs.element)
      and identical(here.joins, without(old here.joins, Set.of([ours.id]))))
  claim if succeeds and difference is :edited(ours, theirs) {
    here.remarks.size == old here.remarks.size and every i, before in old here.remarks {
      if before.id == ours.id {
        here.remarks[i].is_revision_of(before, theirs.wording())
      } else {
        here.remarks[i] == before
      }
    }
  }

  claim if difference is :resolved_or_reopened(ours, theirs, device) {
    here.remarks.size == old here.remarks.size and every i, before in old here.remarks {
      after = here.remarks[i]
      after == Remark { ..before, status: after.status } and every other: Device {
        is_taken =
          before.id == ours.id and other == device and before.status.on(device) != :unaffected
        after.status.on(other)
          == if is_taken { theirs.status.on(other) } else { before.status.on(other) }
      }
    }
  }

  claim if difference is :deleted(theirs) {
    if (old here).has(theirs.id) {
      identical(here, old here)
    } else {
      here.last_number == old here.last_number + 1
        and here.remarks == old here.remarks + [Remark { ..theirs, number: here.last_number }]
    }
  }

  claim if succeeds and difference is :joined(row) {
    here.differs_only_in_joins(old here)
      and if (old here.joins).has(row.join) {
        identical(here.joins, old here.joins)
      } else {
        identical(here.joins, without(old here.joins, row.join.ids) + [row.join])
      }
  }

  match difference {
    :edited(ours, theirs) => _ = here.revise(screens, ours, theirs.wording())
    :resolved_or_reopened(ours, theirs, device) =>
      here.set_resolved(ours.id, device, theirs.status.on(device) == :resolved)
    :deleted(theirs) => here.add(theirs)
    :joined(row) => here.join(screens, row.join)
  }
}
