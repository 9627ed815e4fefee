// Which row gets the focus, when the list that had it changes.

// `held` is the position in `before` of the row that had the focus. The result is a position there
// too: of that row or the next that's still listed, or else of the nearest one above.
pub fn heir<T: Equal>(before: [T], held: Int, after: [T]) -> Int? {
  require 0 <= held < before.size
  claim (result is none) == before.all(row => not after.has(row))
  claim if result is some(found) {
    0 <= found < before.size and after.has(before[found]) and every i, row in before {
      if after.has(row) {
        if i >= held { held <= found <= i } else { i <= found }
      }
    }
  }

  for i in held..before.size {
    if after.has(before[i]) { return i }
  }

  for i in reverse 0..held {
    if after.has(before[i]) { return i }
  }

  none
}

expect heir([1, 2, 3, 4], 1, [4, 1]) == 3 and heir([1, 2, 3, 4], 2, [2, 1]) == 1
