// Remarks that ask for the same change.
import json { Json }

// `ids` are those of its remarks, so a join means the same in every copy of a review.
pub data Join { title: Text, ids: Set<Text> } where not title.is_blank() and ids.size >= 2

pub Join is Json

// A join to make. `altered` has the changes that its remarks were in when someone last looked.
pub data Joining { join: Join, altered: List<Join> }

spec fn are_apart(joins: [Join]) -> Bool {
  every later in 0..joins.size {
    every earlier in 0..later {
      every id in joins[earlier].ids { not joins[later].ids.has(id) }
    }
  }
}

// The same joins, once these remarks have left them. One that's down to a single remark is gone.
pub fn without(joins: [Join], leaving: Set<Text>) -> List<Join> {
  claim if are_apart(joins) { are_apart(result) }
  claim every after in result {
    any before in joins { after.is_rest_of(before, leaving) }
  }

  claim every before in joins {
    if before.ids.difference(leaving).size >= 2 {
      any after in result { after.is_rest_of(before, leaving) }
    }
  }

  claim every before in joins { before.ids.has_any(leaving) or result.has(before) }

  var kept = List<Join>()
  for done, join in joins {
    invariant every after in kept {
      any i in 0..done { after.is_rest_of(joins[i], leaving) }
    }

    invariant if are_apart(joins) { are_apart(kept) }

    ids = join.ids.difference(leaving)
    if ids.size >= 2 { kept.push(Join { title: join.title, ids }) }
  }

  kept
}

spec fn Join.is_rest_of(self, before: Join, leaving: Set<Text>) -> Bool {
  @title == before.title
    and every id: Text { @ids.has(id) == (before.ids.has(id) and not leaving.has(id)) }
}
