// Facts about any lists, for proofs to use.

// Whether this holds of each item and any that comes after it.
pub spec fn all_pairs<T: Exact>(items: [T], holds: fn(T, T) -> Bool) -> Bool {
  every j in 0..items.size {
    every i in 0..j { holds(items[i], items[j]) }
  }
}

// Two items of a flattened list are from one piece, or from one and a later one.
pub proof fn pairs_in_pieces<T: Exact, U: Exact>(
  items: [T],
  piece: fn(T) -> [U],
  holds: fn(U, U) -> Bool,
) {
  claim all_pairs(items.flat_map(piece), holds) == every j, later in items {
    all_pairs(piece(later), holds) and every i in 0..j {
      every a in piece(items[i]) {
        every b in piece(later) { holds(a, b) }
      }
    }
  }

  if items.size == 0 { return }
  rest = items[..items.size - 1]
  pairs_in_pieces(rest, piece, holds)
  pairs_in_halves(rest.flat_map(piece), piece(items[items.size - 1]), holds)
  prove identical(items.flat_map(piece), rest.flat_map(piece) + piece(items[items.size - 1]))
}

proof fn pairs_in_halves<T: Exact>(front: [T], back: [T], holds: fn(T, T) -> Bool) {
  claim all_pairs(front + back, holds)
    == (all_pairs(front, holds) and all_pairs(back, holds) and every a in front {
      every b in back { holds(a, b) }
    })
}

pub proof fn same_keys<T: Exact, U: Exact, K: Exact>(
  before: [T],
  after: [T],
  piece: fn(T) -> [U],
  key: fn(U) -> K,
) {
  require before.size == after.size
    and every i, item in before { identical(piece(item).map(key), piece(after[i]).map(key)) }
  claim identical(before.flat_map(piece).map(key), after.flat_map(piece).map(key))

  if before.size > 0 {
    same_keys(before[..before.size - 1], after[..after.size - 1], piece, key)
  }
}

// If each item has a match in the other list, and matches never cross, they match place by place.
pub proof fn line_up<T: Exact>(before: [T], after: [T], matches: fn(T, T) -> Bool) {
  require every was in before {
    any now in after { matches(was, now) }
  }

  require every now in after {
    any was in before { matches(was, now) }
  }

  require every i, a in before {
    every j, b in before {
      every p, c in after {
        every q, d in after {
          if matches(a, c) and matches(b, d) { (i < j) == (p < q) }
        }
      }
    }
  }

  claim after.size == before.size and every i, was in before { matches(was, after[i]) }

  if before.size > 0 and after.size > 0 {
    prove matches(before[before.size - 1], after[after.size - 1])
    line_up(before[..before.size - 1], after[..after.size - 1], matches)
  }
}
