// Sets of cells, kept as runs along the rows. Row 0 is the northernmost, and column 0 the
// westernmost.
import ./reading_order

// The rows from `first` up to, but not including, `end`.
pub data Rows { first: Size, end: Size } where first <= end

pub fn Rows.size(self) -> Size {
  claim @first + result == @end

  @end - @first
}

pub fn Rows.overlaps(self, other: Rows) -> Bool { max(@first, other.first) < min(@end, other.end) }

pub spec fn Rows.has_all(self, other: Rows) -> Bool { @first <= other.first and other.end <= @end }

// The fewest rows that take in all of these.
pub fn Rows.around(all: [Rows]) -> Rows {
  claim every rows in all {
    if rows.first < rows.end { result.first <= rows.first and rows.end <= result.end }
  }

  some_rows = all.filter(rows => rows.size() > 0)
  Rows {
    first: some_rows.map(rows => rows.first).min() else 0,
    end: some_rows.map(rows => rows.end).max() else 0,
  }
}

// The cells of one row from column `start` up to, but not including, `end`.
pub data Span { row: Size, start: Size, end: Size } where start < end

pub spec fn Span.has(self, row: Int, column: Int) -> Bool {
  @row == row and @start <= column < @end
}

pub spec fn spans_have(spans: [Span], row: Int, column: Int) -> Bool {
  any span in spans { span.has(row, column) }
}

pub spec fn are_ordered(spans: [Span]) -> Bool {
  every later in 0..spans.size {
    every earlier in 0..later {
      (a, b) = (spans[earlier], spans[later])
      a.row < b.row or a.row == b.row and a.start <= b.start
    }
  }
}

// The spans are in reading order, and don't touch each other.
pub spec fn are_apart(spans: [Span]) -> Bool {
  every later in 0..spans.size {
    every earlier in 0..later {
      (a, b) = (spans[earlier], spans[later])
      a.row < b.row or a.row == b.row and a.end < b.start
    }
  }
}

spec fn are_row_starts(spans: [Span], top: Int, starts: [Size]) -> Bool {
  every row, start in starts {
    start <= spans.size and every at, span in spans { (at < start) == (span.row < top + row) }
  }
}

pub type Region {
  pub readonly spans: List<Span>,
  top: Size,           // The first row that has a span.
  starts: List<Size>,  // Where each row's spans start, from `top` to just after the last row.
}
  claim are_apart(@spans)
  claim @starts.size > 0 and are_row_starts(@spans, @top, @starts)
  claim every span in @spans { @top <= span.row < @top + @starts.size - 1 }

pub spec fn Region.has(self, row: Int, column: Int) -> Bool { spans_have(@spans, row, column) }

// The spans may overlap, and be in any order.
pub fn Region.of(pieces: [Span]) -> Region {
  claim every row: Int {
    every column: Int { result.has(row, column) == spans_have(pieces, row, column) }
  }

  Region.of_ordered(reading_order.sorted(pieces, span => (span.row, span.start)))
}

// The spans may overlap, but are in reading order.
pub fn Region.of_ordered(pieces: [Span]) -> Region {
  proved require are_ordered(pieces)
  claim every row: Int {
    every column: Int { result.has(row, column) == spans_have(pieces, row, column) }
  }

  var spans = List<Span>()
  spans.reserve(pieces.size)
  for at, piece in pieces {
    invariant are_apart(spans)
    invariant if spans.last() is some(last) {
      every later in pieces[at..] {
        last.row < later.row or last.row == later.row and last.start <= later.start
      }
    }

    invariant every row: Int {
      every column: Int {
        spans_have(spans, row, column) == spans_have(pieces[..at], row, column)
      }
    }

    if spans.last() is some(last) and last.row == piece.row and piece.start <= last.end {
      spans[spans.size - 1] = Span { ..last, end: max(last.end, piece.end) }
    } else {
      spans.push(piece)
    }
  }

  top = spans.first()?.row else 0
  var starts = List<Size>()
  for at, span in spans {
    invariant starts.size == if at == 0 { 0 } else { spans[at - 1].row - top + 1 }
    invariant are_row_starts(spans, top, starts)

    starts.grow_to(span.row - top + 1, at)
  }

  starts.push(spans.size)
  Region { spans, top, starts }
}

pub fn Region.size(self) -> Int { @spans.sum(span => span.end - span.start) }

pub fn Region.in_rows(self, rows: Rows) -> [Span] {
  claim are_apart(result) and every span in result { rows.first <= span.row < rows.end }
  claim every row in rows.first..rows.end {
    every column: Int { spans_have(result, row, column) == @has(row, column) }
  }

  @spans[@spans_above(rows.first)..@spans_above(rows.end)]
}

fn Region.spans_above(self, row: Int) -> Size {
  claim result <= @spans.size and every at, span in @spans { (at < result) == (span.row < row) }

  @starts[(row - @top).clamp(0, @starts.size - 1)]
}

pub fn Span.first_word(self) -> Size { @start / 64 }

pub fn Span.last_word(self) -> Size { (@end - 1) / 64 }

// The span's cells that are in this word of its row.
pub inline fn Span.mask(self, word: Size) -> u64 {
  require @first_word() <= word <= @last_word()
  claim every k in 0..64 { has_bit(result, k) == (@start <= 64 * word + k < @end) }

  all = u64.max_value()
  from_start = if word == @first_word() { all <<% (@start % 64) } else { all }
  to_end = if word == @last_word() { all >> (63 - (@end - 1) % 64) } else { all }
  from_start & to_end
}

test "overlapping and touching spans are merged" {
  region = Region.of([
    Span { row: 1, start: 4, end: 6 },
    Span { row: 0, start: 8, end: 9 },
    Span { row: 1, start: 0, end: 4 },
    Span { row: 1, start: 1, end: 2 },
  ])

  expect region.size() == 7
  expect region.in_rows(Rows { first: 0, end: 1 }) == [Span { row: 0, start: 8, end: 9 }]
  expect region.in_rows(Rows { first: 1, end: 5 }) == [Span { row: 1, start: 0, end: 6 }]
  expect region.in_rows(Rows { first: 2, end: 5 }).is_empty()
}

test "a span's masks have just its cells" (start: u8, extra: u8) {
  span = Span { row: 0, start, end: Int(start) + extra + 1 }
  for word in span.first_word()..=span.last_word() {
    for k in 0..64 {
      expect ((span.mask(word) >> k) & 1 == 1) == (span.start <= word * 64 + k < span.end)
    }
  }
}
