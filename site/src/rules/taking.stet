// What has been taken from teammates' files, and which rows Take all passes over so as to keep it.
// A `file_number` is a file's position in Share, from 0.
import ./device { Device }
import ./differences { Difference }
import ./joining { Join, without }
import ./remark { Remark }
import ./review { Review }
import ./screen { Screen, component_of }

// One thing about a remark that a row can change.
type Aspect = words | element | severity | ticked(Device) | status(Device)

const wording_aspects: List<Aspect> = [
  :words, :element, :severity, :ticked(:phone), :ticked(:tablet), :ticked(:desktop),
]

const all_aspects: List<Aspect> =
  wording_aspects + [:status(:phone), :status(:tablet), :status(:desktop)]

fn agree_on(aspect: Aspect, a: Remark, b: Remark) -> Bool {
  match aspect {
    :words => a.text.trim() == b.text.trim()
    :element => a.element == b.element
    :severity => a.severity == b.severity
    :ticked(device) => (a.status.on(device) == :unaffected) == (b.status.on(device) == :unaffected)
    :status(device) => a.status.on(device) == b.status.on(device)
  }
}

type Source { file_number: Int, version: Remark }

// By a remark's id, where each aspect of it was last taken from, and which file last joined it.
pub type Taken { aspects: Map<(Text, Aspect), Source> = Map(), joined_by: Map<Text, Int> = Map() }

pub fn Taken.new() -> Taken { Taken {} }

pub fn Taken.note(edit self, file_number: Int, row: Difference) {
  match row {
    :edited(_, theirs) => @note_aspects(file_number, theirs, wording_aspects)
    :resolved_or_reopened(_, theirs, device) =>
      @note_aspects(file_number, theirs, [:status(device)])
    :deleted(theirs) => @note_aspects(file_number, theirs, all_aspects)
    :joined(joining) => {
      for id in joining.join.ids { @joined_by[id] = file_number }
    }
  }
}

fn Taken.note_aspects(edit self, file_number: Int, version: Remark, brought: [Aspect]) {
  for aspect in brought {
    @aspects[(version.id, aspect)] = Source { file_number, version }
  }
}

// It was taken from some other file than this one, and hasn't been changed since.
fn Taken.is_from_another(self, file_number: Int, ours: Remark, aspect: Aspect) -> Bool {
  source = @aspects.get((ours.id, aspect)) else return false
  source.file_number != file_number and agree_on(aspect, ours, source.version)
}

// A join still counts when some of its remarks have left it.
fn Taken.is_join_from_another(self, file_number: Int, ours: Join) -> Bool {
  ours.ids.count(id => @joined_by.get(id) is some(other) and other != file_number) >= 2
}

pub fn Taken.passes_over(
  self,
  file_number: Int,
  screens: [Screen],
  here: Review,
  row: Difference,
) -> Bool {
  match row {
    :edited(ours, theirs) => {
      is_separated = component_of(screens, ours.element) != component_of(screens, theirs.element)
      @is_undone_by(file_number, ours, revised_as(ours, theirs))
        or (is_separated
          and here.join_of(ours.id) is some(join)
          and @is_join_from_another(file_number, join))
    }
    :resolved_or_reopened(ours, _, device) => @is_from_another(file_number, ours, :status(device))
    :deleted(_) => false
    :joined(joining) => joining.altered.any(ours => @is_join_from_another(file_number, ours))
  }
}

fn revised_as(take ours: Remark, theirs: Remark) -> Remark {
  ours.revise(theirs.wording())
  ours
}

fn Taken.is_undone_by(self, file_number: Int, ours: Remark, after: Remark) -> Bool {
  claim result == any aspect: Aspect {
    @is_from_another(file_number, ours, aspect) and not agree_on(aspect, ours, after)
  }

  all_aspects.any(
    aspect => @is_from_another(file_number, ours, aspect) and not agree_on(aspect, ours, after)
  )
}

// All that came from other files is still as it was.
spec fn Taken.is_kept(self, file_number: Int, before: Review, after: Review) -> Bool {
  @keeps_remarks(file_number, before.remarks, after.remarks)
    and @keeps_joins(file_number, before.joins, after.joins)
}

// No row removes a remark or changes their order.
spec fn Taken.keeps_remarks(self, file_number: Int, before: [Remark], after: [Remark]) -> Bool {
  after.size >= before.size and every i, was in before {
    after[i].id == was.id and every aspect: Aspect {
      not @is_from_another(file_number, was, aspect) or agree_on(aspect, was, after[i])
    }
  }
}

spec fn Taken.keeps_joins(self, file_number: Int, before: [Join], after: [Join]) -> Bool {
  every join in before {
    not @is_join_from_another(file_number, join) or after.has(join)
  }
}

proof fn just_untouched_joins_stay(here: Review, leaving: Set<Text>) {
  claim every join in here.joins {
    without(here.joins, leaving).has(join) == not join.ids.has_any(leaving)
  }
}

proof fn just_touched_joins_are_altered(
  taken: Taken,
  file_number: Int,
  here: Review,
  ids: Set<Text>,
) {
  claim here.joins_with(ids).any(ours => taken.is_join_from_another(file_number, ours))
    == any ours in here.joins {
      ours.ids.has_any(ids) and taken.is_join_from_another(file_number, ours)
    }
}

// Take all takes no row that would undo something from another file, and passes over no other.
pub proof fn passes_over_just_what_undoes(
  taken: Taken,
  file_number: Int,
  screens: [Screen],
  here: Review,
  row: Difference,
) {
  require could_be_listed(screens, here, row)
  claim if after_taking(here, screens, row) returns after {
    taken.passes_over(file_number, screens, here, row)
      == not taken.is_kept(file_number, here, after)
  }

  if not (after_taking(here, screens, row) returns _) { return }
  after = after_taking(here, screens, row)
  match row {
    :edited(ours, theirs) => {
      revised = revised_as(ours, theirs)
      prove after.remarks.size == here.remarks.size and every i, was in here.remarks {
        after.remarks[i] == if was.id == ours.id { revised } else { was }
      }

      prove taken.keeps_remarks(file_number, here.remarks, after.remarks)
        == not taken.is_undone_by(file_number, ours, revised)
      just_untouched_joins_stay(here, Set.of([ours.id]))
      is_moved = component_of(screens, ours.element) != component_of(screens, theirs.element)
      prove identical(
        after.joins,
        if is_moved { without(here.joins, Set.of([ours.id])) } else { here.joins },
      )
      prove taken.keeps_joins(file_number, here.joins, after.joins)
        == not (is_moved
          and here.join_of(ours.id) is some(join)
          and taken.is_join_from_another(file_number, join))
    }
    :resolved_or_reopened(ours, _, device) => {
      prove taken.keeps_remarks(file_number, here.remarks, after.remarks)
        == not taken.is_from_another(file_number, ours, :status(device))
      prove taken.keeps_joins(file_number, here.joins, after.joins)
    }
    :deleted(_) => {
      prove taken.keeps_remarks(file_number, here.remarks, after.remarks)
      prove taken.keeps_joins(file_number, here.joins, after.joins)
    }
    :joined(joining) => {
      ids = joining.join.ids
      prove taken.keeps_remarks(file_number, here.remarks, after.remarks)
      prove identical(after.joins, without(here.joins, ids) + [joining.join])

      // So the joins that go are just those that shared a remark with it.
      just_untouched_joins_stay(here, ids)
      prove every ours in here.joins { after.joins.has(ours) == not ours.ids.has_any(ids) }
      just_touched_joins_are_altered(taken, file_number, here, ids)
    }
  }
}

// The claims of the lists in differences.stet say this much of each of their rows.
spec fn could_be_listed(screens: [Screen], here: Review, row: Difference) -> Bool {
  match row {
    :edited(ours, theirs) => theirs.is_complete() and here.remarks.has(ours)
    :resolved_or_reopened(ours, theirs, device) => theirs.is_complete()
      and here.remarks.has(ours)
      and differences.disagree_on(device, ours, theirs)
    :deleted(theirs) => theirs.is_complete()
    :joined(joining) => here.can_join(screens, joining.join.ids)
      and not here.joins.has(joining.join)
      and identical(joining.altered, here.joins_with(joining.join.ids))
  }
}

fn after_taking(take review: Review, screens: [Screen], row: Difference) -> Review {
  require row.is_fit_to_take()

  differences.take_theirs(edit review, screens, row) catch _ {}
  review
}
