// Counts and bounds cells, with vector code.
import ./regions { Span }

// The smallest box around some cells. `right` and `bottom` are just outside it.
pub data Bounds { left: Size, top: Size, right: Size, bottom: Size }

pub fn Bounds.of(span: Span) -> Bounds {
  Bounds { left: span.start, top: span.row, right: span.end, bottom: span.row + 1 }
}

pub fn Bounds.join(self, other: Bounds) -> Bounds {
  Bounds {
    left: min(@left, other.left),
    top: min(@top, other.top),
    right: max(@right, other.right),
    bottom: max(@bottom, other.bottom),
  }
}

pub data Tally { cells: Size = 0, bounds: Bounds? = none }

pub fn Tally.add(edit self, other: Tally) {
  added = other.bounds else return
  @cells += other.cells
  @bounds = if @bounds is some(had) { had.join(added) } else { added }
}

// Tallies the set bits of a row that are inside the span.
pub simd fn tally_span(row: [u64], span: Span) -> Tally {
  require span.last_word() < row.size

  var first = span.first_word(), last = span.last_word()
  var cells = (row[first] & span.mask(first)).count_ones()
  if last > first {
    for word in row[first + 1..last] { cells += word.count_ones() }
    cells += (row[last] & span.mask(last)).count_ones()
  }

  if cells == 0 { return Tally {} }
  while row[first] & span.mask(first) == 0 { first += 1 }
  while row[last] & span.mask(last) == 0 { last -= 1 }
  start = first * 64 + (row[first] & span.mask(first)).trailing_zeros()
  end = last * 64 + (row[last] & span.mask(last)).bit_width()
  Tally { cells, bounds: Bounds.of(Span { row: span.row, start, end }) }
}
