// Counts and bounds cells, with vector code.
import ./regions { Span }

part proofs/tallies

// The smallest box around some cells. `right` and `bottom` are just outside it.
pub data Bounds { left: Size, top: Size, right: Size, bottom: Size }

pub fn Bounds.of(span: Span) -> Bounds {
  Bounds { left: span.start, top: span.row, right: span.end, bottom: span.row + 1 }
}

pub fn Bounds.join(self, other: Bounds) -> Bounds {
  Bounds {
    left: min(@left, other.left),
    top: min(@top, other.top),
    right: max(@right, other.right),
    bottom: max(@bottom, other.bottom),
  }
}

pub data Tally { cells: Size = 0, bounds: Bounds? = none }

pub spec data Cell { row: Int, column: Int }

// No cell is outside the box, and there's one along each of its four sides.
pub spec fn is_smallest_box(box: Bounds, cells: [Cell]) -> Bool {
  (every cell in cells {
    box.left <= cell.column < box.right and box.top <= cell.row < box.bottom
  })
    and (any cell in cells { cell.column == box.left })
    and (any cell in cells { cell.column == box.right - 1 })
    and (any cell in cells { cell.row == box.top })
    and (any cell in cells { cell.row == box.bottom - 1 })
}

pub spec fn is_tally_of(tally: Tally, cells: [Cell]) -> Bool {
  tally.cells == cells.size
    and if tally.bounds is some(box) { is_smallest_box(box, cells) } else { cells.size == 0 }
}

pub spec fn is_set(row: [u64], column: Int) -> Bool {
  0 <= column < 64 * row.size and has_bit(row[column / 64], column % 64)
}

spec fn count_set(bits: [u64], start: Int, end: Int) -> Int {
  decreases end - start

  if end <= start { 0 } else { count_set(bits, start, end - 1) + Int(is_set(bits, end - 1)) }
}

// The plain version of a tally: the cells whose bits are set, found one at a time.
pub spec fn set_cells(bits: [u64], row: Int, start: Int, end: Int) -> [Cell] {
  decreases end - start
  claim result.size == count_set(bits, start, end)
  claim every cell in result {
    cell.row == row and start <= cell.column < end and is_set(bits, cell.column)
  }

  claim every column in start..end {
    if is_set(bits, column) {
      any cell in result { cell.column == column }
    }
  }

  if end <= start { return [] }
  set_cells(bits, row, start, end - 1)
    + if is_set(bits, end - 1) { [Cell { row, column: end - 1 }] } else { [] }
}

pub fn Tally.add(edit self, other: Tally) {
  claim every had: List<Cell> {
    every more: List<Cell> {
      if is_tally_of(old self, had) and is_tally_of(other, more) { is_tally_of(self, had + more) }
    }
  }

  added = other.bounds else return
  @cells += other.cells
  @bounds = if @bounds is some(had) { had.join(added) } else { added }
}

// Tallies the set bits of a row that are inside the span.
pub simd fn tally_span(row: [u64], span: Span) -> Tally {
  require span.last_word() < row.size

  // The vector code gives the plain count and the smallest box.
  claim is_tally_of(result, set_cells(row, span.row, span.start, span.end))

  var first = span.first_word(), last = span.last_word()
  proof masked_word_is_counted(row, span, first)
  var cells = (row[first] & span.mask(first)).count_ones()
  if last > first {
    for at, word in row[first + 1..last] {
      invariant cells == count_set(row, span.start, 64 * (first + 1 + at))

      proof word_is_counted(row, word, first + 1 + at, 0, 64)
      proof counts_join(row, span.start, 64 * (first + 1 + at), 64 * (first + 2 + at))
      cells += word.count_ones()
    }

    proof counts_join(row, span.start, 64 * last, span.end)
    cells += (row[last] & span.mask(last)).count_ones()
  }

  prove cells == count_set(row, span.start, span.end)
  if cells == 0 { return Tally {} }
  while row[first] & span.mask(first) == 0 {
    invariant every column in span.start..span.end {
      if is_set(row, column) { 64 * first <= column }
    }

    first += 1
  }

  while row[last] & span.mask(last) == 0 {
    invariant every column in span.start..span.end {
      if is_set(row, column) { column < 64 * last + 64 }
    }

    last -= 1
  }

  proof masked_word_has_cells(row, span, first)
  proof masked_word_has_cells(row, span, last)
  proof ends_are_found(row[first] & span.mask(first))
  proof ends_are_found(row[last] & span.mask(last))
  start = first * 64 + (row[first] & span.mask(first)).trailing_zeros()
  end = last * 64 + (row[last] & span.mask(last)).bit_width()
  prove span.start <= start < span.end and is_set(row, start)
  prove span.start < end <= span.end and is_set(row, end - 1)
  prove every column in span.start..span.end {
    if is_set(row, column) { start <= column < end }
  }

  Tally { cells, bounds: Bounds.of(Span { row: span.row, start, end }) }
}
