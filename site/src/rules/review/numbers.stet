// Giving the remarks new numbers. The change list's order for them is in rules/numbering.stet.
part of review

// Numbers the remarks with these ids from 1, in this order, and then the rest in the order that
// they're in. Returns how many got a new number.
pub fn Review.renumber(edit self, first: [Text]) -> Int {
  claim @differs_only_in_numbers(old self)
  claim @keeps_joins_fit(old self)

  // The numbers run from 1 with no gap, and the next is the one after the highest.
  claim @last_number == @remarks.size and every i, remark in @remarks { remark.number == i + 1 }
  claim if first.all_distinct(id => id) and first.all(id => (old self).has(id)) {
    first.size <= @remarks.size and every i, id in first { @remarks[i].id == id }
  }

  claim every later in 0..@remarks.size {
    every earlier in 0..later {
      first.has(@remarks[earlier].id)
        or (old self).number_of(@remarks[earlier].id) < (old self).number_of(@remarks[later].id)
    }
  }

  claim result == @remarks.count(remark => remark.number != (old self).number_of(remark.id))

  ordered = @remarks.sorted_by(remark => first.find(remark.id) else first.size)
  prove if first.all_distinct(id => id) and first.all(id => @has(id)) {
    first.size <= ordered.size and every i, id in first { ordered[i].id == id }
  } by {
    come_first(ordered, first, first.size)
  }

  @remarks = List.filled_by(ordered.size, i => Remark { ..ordered[i], number: i + 1 })
  @last_number = ordered.size
  var changed = 0
  for i, remark in ordered {
    invariant changed == @remarks[..i].count(now => now.number != (old self).number_of(now.id))

    if remark.number != i + 1 { changed += 1 }
  }

  changed
}

pub spec fn Review.number_of(self, id: Str) -> Int {
  claim every remark in @remarks { remark.id != id or result == remark.number }

  @remarks.first_where(remark => remark.id == id)?.number else 0
}

pub spec fn Review.differs_only_in_numbers(self, before: Review) -> Bool {
  @remarks.size == before.remarks.size
    and identical(@joins, before.joins)
    and identical(@ever_deleted, before.ever_deleted)
    and every was in before.remarks {
      any now in @remarks { now == Remark { ..was, number: now.number } }
    }
    and every now in @remarks {
      any was in before.remarks { now == Remark { ..was, number: now.number } }
    }
}

proof fn come_first(ordered: [Remark], first: [Text], count: Int) {
  require 0 <= count <= first.size and first.all_distinct(id => id)
  require ordered.all_distinct(remark => remark.id)
  require every id in first { ordered.any(remark => remark.id == id) }
  require every later in 0..ordered.size {
    every earlier in 0..later {
      (first.find(ordered[earlier].id) else first.size)
        <= (first.find(ordered[later].id) else first.size)
    }
  }

  claim count <= ordered.size and every i in 0..count { ordered[i].id == first[i] }

  if count == 0 { return }
  come_first(ordered, first, count - 1)
}
