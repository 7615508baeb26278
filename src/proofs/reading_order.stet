// Why dealing the items into rows loses none of them.
part of reading_order

spec fn above<T: Exact>(items: [T], cell_of: fn(T) -> (Size, Size), row: Int) -> Int {
  items.count(item => cell_of(item).0 < row)
}

spec fn in_row<T: Exact>(items: [T], cell_of: fn(T) -> (Size, Size), row: Int) -> Int {
  items.count(item => cell_of(item).0 == row)
}

spec fn row_of<T: Exact>(items: [T], cell_of: fn(T) -> (Size, Size), row: Int) -> [T] {
  claim result.size == in_row(items, cell_of, row)

  items.filter(item => cell_of(item).0 == row)
}

proof fn next_row<T: Exact>(items: [T], cell_of: fn(T) -> (Size, Size), row: Int) {
  claim above(items, cell_of, row + 1) == above(items, cell_of, row) + in_row(items, cell_of, row)
}

proof fn rows_are_apart<T: Exact>(
  items: [T],
  cell_of: fn(T) -> (Size, Size),
  done: Int,
  row: Int,
  later: Int,
) {
  require 0 <= done <= items.size, row < later
  claim above(items, cell_of, row) + in_row(items[..done], cell_of, row)
    <= above(items, cell_of, later)
}

// The row has its share of the first `done` items, from its start to `end`.
spec fn is_dealt<T: Exact>(
  items: [T],
  cell_of: fn(T) -> (Size, Size),
  done: Int,
  row: Int,
  end: Int,
  dealt: [T],
) -> Bool {
  opaque
  start = above(items, cell_of, row)
  0 <= done <= items.size
    and 0 <= start <= end <= dealt.size
    and identical(dealt[start..end], row_of(items[..done], cell_of, row))
}

spec fn are_dealt<T: Exact>(
  items: [T],
  cell_of: fn(T) -> (Size, Size),
  done: Int,
  top: Int,
  ends: [Int],
  dealt: [T],
) -> Bool {
  every row, end in ends { is_dealt(items, cell_of, done, top + row, end, dealt) }
}

proof fn row_gets_one<T: Exact>(
  items: [T],
  cell_of: fn(T) -> (Size, Size),
  at: Int,
  place: Int,
  row: Int,
  end: Int,
  dealt: [T],
) {
  require 0 <= at < items.size, dealt.size == items.size
  require is_dealt(items, cell_of, at, row, end, dealt),
    is_dealt(items, cell_of, at, cell_of(items[at]).0, place, dealt)
  claim 0 <= place < dealt.size
  claim is_dealt(
    items,
    cell_of,
    at + 1,
    row,
    end + Int(cell_of(items[at]).0 == row),
    dealt.with_item_at(place, items[at]),
  )

  own = cell_of(items[at]).0
  unfold is_dealt(items, cell_of, at, row, end, dealt)
  unfold is_dealt(items, cell_of, at, own, place, dealt)
  prove identical(items[..at + 1], items[..at] + [items[at]])
  prove place + 1 == above(items, cell_of, own) + in_row(items[..at + 1], cell_of, own)
  rows_are_apart(items, cell_of, at + 1, own, own + 1)
  if row < own { rows_are_apart(items, cell_of, at, row, own) }
  if own < row { rows_are_apart(items, cell_of, at + 1, own, row) }
  prove identical(
    row_of(items[..at + 1], cell_of, row),
    row_of(items[..at], cell_of, row) + if own == row { [items[at]] } else { [] },
  )
}

proof fn one_is_dealt<T: Exact>(
  items: [T],
  cell_of: fn(T) -> (Size, Size),
  at: Int,
  top: Int,
  ends: [Int],
  dealt: [T],
) {
  require 0 <= at < items.size,
    dealt.size == items.size,
    are_dealt(items, cell_of, at, top, ends, dealt)
  require 0 <= cell_of(items[at]).0 - top < ends.size

  spec own = cell_of(items[at]).0 - top
  claim 0 <= ends[own] < dealt.size by {
    row_gets_one(items, cell_of, at, ends[own], top + own, ends[own], dealt)
  }

  claim every row, end in ends {
    is_dealt(
      items,
      cell_of,
      at + 1,
      top + row,
      end + Int(row == own),
      dealt.with_item_at(ends[own], items[at]),
    )
  } by {
    row_gets_one(items, cell_of, at, ends[own], top + row, end, dealt)
  }
}

// Each row's items come just before its end.
spec fn are_row_ends<T: Exact>(
  dealt: [T],
  cell_of: fn(T) -> (Size, Size),
  top: Int,
  ends: [Int],
) -> Bool {
  (every item in dealt { top <= cell_of(item).0 < top + ends.size }) and every row, end in ends {
    0 <= end <= dealt.size
      and every at, item in dealt { (at < end) == (cell_of(item).0 <= top + row) }
  }
}

// The first `rows` rows hold just the items that belong in them.
proof fn rows_are_dealt<T: Exact>(
  items: [T],
  cell_of: fn(T) -> (Size, Size),
  top: Int,
  ends: [Int],
  dealt: [T],
  rows: Int,
) {
  require dealt.size == items.size,
    are_dealt(items, cell_of, items.size, top, ends, dealt),
    0 <= rows <= ends.size
  require every item in items { top <= cell_of(item).0 }
  decreases rows
  claim is_permutation(
    dealt[..above(items, cell_of, top + rows)],
    items.filter(item => cell_of(item).0 < top + rows),
  )

  if rows > 0 {
    row = top + rows - 1
    rows_are_dealt(items, cell_of, top, ends, dealt, rows - 1)
    next_row(items, cell_of, row)
    unfold is_dealt(items, cell_of, items.size, row, ends[rows - 1], dealt)
  }
}

proof fn row_ends_here<T: Exact>(items: [T], cell_of: fn(T) -> (Size, Size), dealt: [T], row: Int) {
  spec end = above(items, cell_of, row)

  require dealt.size == items.size, is_permutation(dealt, items)
  require is_permutation(dealt[..end], items.filter(item => cell_of(item).0 < row))

  claim every at, item in dealt { (at < end) == (cell_of(item).0 < row) }

  prove every item in dealt[..end] { cell_of(item).0 < row }
  prove above(dealt[..end], cell_of, row) == end
}

proof fn all_are_dealt<T: Exact>(
  items: [T],
  cell_of: fn(T) -> (Size, Size),
  top: Int,
  ends: [Int],
  dealt: [T],
) {
  require dealt.size == items.size, are_dealt(items, cell_of, items.size, top, ends, dealt)
  require every item in items { top <= cell_of(item).0 < top + ends.size }
  claim is_permutation(dealt, items) and are_row_ends(dealt, cell_of, top, ends)

  rows_are_dealt(items, cell_of, top, ends, dealt, ends.size)
  prove identical(items.filter(item => cell_of(item).0 < top + ends.size), items)
  prove every row, end in ends {
    0 <= end <= dealt.size
      and every at, item in dealt { (at < end) == (cell_of(item).0 <= top + row) }
  } by {
    unfold is_dealt(items, cell_of, items.size, top + row, end, dealt)
    next_row(items, cell_of, top + row)
    rows_are_dealt(items, cell_of, top, ends, dealt, row + 1)
    row_ends_here(items, cell_of, dealt, top + row + 1)
  }
}
