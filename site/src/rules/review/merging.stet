// Adding the new remarks from a teammate's file.
part of review

// Their remark with this number has no words or no device.
pub data IncompleteRemark { number: Int }

// Adds those of a teammate's remarks that aren't here, and weren't deleted here. If one of those is
// incomplete, it fails and adds none, so that no remark goes missing unnoticed.
pub fn Review.merge(edit self, theirs: Review) {
  spec arrivals = new_to(old self, theirs.remarks)
  claim succeeds == arrivals.all(remark => remark.is_complete())
  claim if fails { identical(self, old self) }
  claim every remark in @remarks { remark.is_complete() or (old @remarks).has(remark) }

  // Neither side loses a remark, and what they've deleted counts for nothing here.
  claim @remarks.size >= old @remarks.size and every i, ours in old @remarks { @remarks[i] == ours }
  claim fails or every remark in theirs.remarks {
    @remarks.any(other => other.id == remark.id) or @ever_deleted.has(remark.id)
  }

  claim identical(@ever_deleted, old @ever_deleted)

  // Nothing is joined or separated.
  claim identical(@joins, old @joins)
  claim @keeps_joins_fit(old self)

  // Nothing that was deleted comes back.
  claim every remark in @remarks {
    (old @remarks).has(remark) or not @ever_deleted.has(remark.id)
  }

  // Just their new remarks arrive, in their order, and nothing changes in one but its number.
  claim fails or @remarks.size == old @remarks.size + arrivals.size
  claim fails or @last_number == old @last_number + arrivals.size
  claim fails or every i, sent in arrivals {
    arrived = @remarks[old @remarks.size + i]
    arrived.number == old @last_number + 1 + i
      and arrived == Remark { ..sent, number: arrived.number }
  }

  unseen = theirs.remarks.filter(
    remark => @remarks.all(other => other.id != remark.id) and not @ever_deleted.has(remark.id)
  )
  for remark in unseen {
    if not remark.is_complete() { fail IncompleteRemark { number: remark.number } }
  }

  for done, remark in unseen {
    invariant @remarks.size == old @remarks.size + done and @last_number == old @last_number + done
    invariant every i in 0..done {
      arrived = @remarks[old @remarks.size + i]
      arrived.number == old @last_number + 1 + i
        and arrived == Remark { ..unseen[i], number: arrived.number }
    }

    @add(remark)
  }
}

spec fn new_to(ours: Review, theirs: [Remark]) -> [Remark] {
  theirs.filter(
    remark => ours.remarks.all(other => other.id != remark.id)
      and not ours.ever_deleted.has(remark.id)
  )
}
