// Deleting remarks, and remembering that they were deleted.
part of review

pub fn Review.remove(edit self, id: Str) {
  claim @remarks == (old @remarks).filter(remark => remark.id != id)

  // Its number isn't given out again.
  claim @last_number == old @last_number
  claim @remembers_what_left(old self)
  claim identical(@joins, without(old @joins, Set.of([id])))
  claim @keeps_joins_fit(old self)

  @separate(id)
  position = @remarks.find_where(remark => remark.id == id) else return
  _ = @remarks.remove(position)
  @ever_deleted.add(id)
}

// Deletes every remark, and numbers the next one 1.
pub fn Review.clear(edit self) {
  claim @remarks.is_empty() and @joins.is_empty() and @last_number == 0
  claim @remembers_what_left(old self)

  for remark in @remarks { @ever_deleted.add(remark.id) }
  @remarks.clear()
  @joins.clear()
  @last_number = 0
}

// This review began as `origin`, so whichever of those remarks it lacks must have been deleted.
pub fn Review.note_deletions_since(edit self, origin: Review) {
  claim @remarks == old @remarks and @last_number == old @last_number
  claim identical(@joins, old @joins)

  for remark in origin.remarks {
    if not @has(remark.id) { @ever_deleted.add(remark.id) }
  }
}

spec fn Review.remembers_what_left(self, before: Review) -> Bool {
  every id: Text {
    @ever_deleted.has(id) == (before.ever_deleted.has(id) or (before.has(id) and not @has(id)))
  }
}

// No file brings back a remark that was deleted.
pub proof fn stays_deleted(before: Review, id: Str, theirs: Review) {
  require before.has(id)
  claim not after_delete_and_merge(before, id, theirs).has(id)
}

fn after_delete_and_merge(take review: Review, id: Str, theirs: Review) -> Review {
  review.remove(id)
  review.merge(theirs) catch _ {}
  review
}
