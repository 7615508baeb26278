// Sorts by row and then column. Most rows have only a few items, so they're first dealt into rows.

part proofs/reading_order

pub spec fn is_sorted<T: Exact>(items: [T], cell_of: fn(T) -> (Size, Size)) -> Bool {
  every later in 0..items.size {
    every earlier in 0..later {
      (a, b) = (cell_of(items[earlier]), cell_of(items[later]))
      a.0 < b.0 or a.0 == b.0 and a.1 <= b.1
    }
  }
}

// Returns the first row, and where each row from there on starts once the items are dealt.
inline fn row_starts<T: Plain>(items: [T], cell_of: fn(T) -> (Size, Size)) -> (Int, List<Int>) {
  claim result.1.size > 0
  claim every item in items { result.0 <= cell_of(item).0 < result.0 + result.1.size }
  claim every row, start in result.1 { start == above(items, cell_of, result.0 + row) }

  var top = Int.max_value(), bottom = 0
  for at, item in items {
    invariant every earlier in items[..at] { top <= cell_of(earlier).0 < bottom }

    (top, bottom) = (min(top, cell_of(item).0), max(bottom, cell_of(item).0 + 1))
  }

  var starts = List.filled(max(bottom - top, 0) + 1, 0)
  for item in items { starts[cell_of(item).0 - top + 1] += 1 }

  for row in 1..starts.size {
    invariant every at, start in starts {
      start
        == if at < row {
          above(items, cell_of, top + at)
        } else {
          in_row(items, cell_of, top + at - 1)
        }
    }

    starts[row] += starts[row - 1]
  }

  (top, starts)
}

pub inline fn sorted<T: Plain>(items: [T], cell_of: fn(T) -> (Size, Size)) -> List<T> {
  claim is_permutation(result, items) and is_sorted(result, cell_of)

  (top, starts) = row_starts(items, cell_of)
  var ends = starts, dealt = copy items
  for at, item in items {
    // Each row's part of `dealt` starts with the items that it has had so far.
    invariant are_dealt(items, cell_of, at, top, ends, dealt)

    row = cell_of(item).0 - top
    proof one_is_dealt(items, cell_of, at, top, ends, dealt)
    dealt[ends[row]] = item
    ends[row] += 1
  }

  proof all_are_dealt(items, cell_of, top, ends, dealt)
  var start = 0
  for row, end in ends {
    invariant start == if row == 0 { 0 } else { ends[row - 1] }
    invariant are_row_ends(dealt, cell_of, top, ends) and is_sorted(dealt[..start], cell_of)

    dealt[start..end].sort_by(item => cell_of(item).1)
    start = end
  }

  dealt
}
