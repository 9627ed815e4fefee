// The rows that are ticked on the change list, and the title that's being written for a change.
import router
import ../mockups/catalog
import ../rules/changes { Change }
import ../rules/joining { Join, Joining }
import ./change_list
import ./ids
import ./joins
import ./store

// The ids of the ticked rows' remarks.
var ticked = Set<Text>()

// In the list's order. A row that the filter hides can't be seen to be ticked, and so isn't chosen.
pub live chosen =
  change_list.sections.flat_map(section => section.changes.filter(change => is_ticked(change)))

live chosen_ids = Set.of(@chosen.flat_map(change => change.ids().keys()))
pub live can_join = @chosen.size >= 2 and store.review.can_join(catalog.screens, @chosen_ids)

pub fn is_ticked(change: Change) -> Bool { @ticked.has_any(change.ids()) }

pub fn set_ticked(change: Change, is_on: Bool) {
  if is_on { @ticked.add_all(change.ids()) } else { @ticked.remove_all(change.ids()) }
}

pub fn clear() { @ticked.clear() }

// `altered` has the changes that these remarks were in when the form opened.
pub data Naming { ids: Set<Text>, first_title: Text, altered: List<Join>, is_new: Bool }

pub var naming: Naming? = none
pub var title = ""

task guard_new_title {
  run while @naming is some(begun) and @title != begun.first_title

  await router.ask_before_leaving("Discard what you've written?")
}

pub fn begin_join() {
  if @can_join {
    begin(@chosen_ids, changes.first_title(@chosen), is_new: true)
  }
}

pub fn begin_retitle(join: Join) { begin(join.ids, join.title, is_new: false) }

fn begin(ids: Set<Text>, first_title: Str, is_new: Bool = false) {
  @naming = Naming { ids, first_title, altered: store.review.joins_with(ids), is_new }
  @title = first_title
}

pub fn set_title(text: Str) { @title = text }

pub fn cancel() { @naming = none }

pub fn submit() {
  if @title.is_blank() { return }
  finished = @naming.take() else return
  join = Join { title: @title.trim(), ids: finished.ids }
  if joins.make(Joining { join, altered: finished.altered }) and finished.is_new {
    clear()
    Window.focus(ids.joined_row(store.review.among(join.ids)))
  }
}
