// A zone's tally for each category.
import ./categories { category_count }
import ./regions { Span, are_apart, spans_have }
import ./sightings { Plane }
import ./tallies { Cell, Tally, is_set, is_tally_of, set_cells }

pub type Totals {
  pub readonly tallies: [Tally; category_count],
  pub readonly cells: ProofOnly<List<List<Cell>>>,  // Those that each tally has counted.
}
  // Each tally has the number of its cells, and the smallest box around them.
  claim @cells.size == category_count
    and every category in 0..category_count { is_tally_of(@tallies[category], @cells[category]) }

// How many times a category has counted a cell.
pub spec fn Totals.times(self, category: Int, row: Int, column: Int) -> Int {
  (@cells.get(category) else []).count_of(Cell { row, column })
}

pub fn Totals.new() -> Totals {
  claim every category in 0..category_count { result.cells[category].is_empty() }

  Totals {
    tallies: [Tally {}; category_count],
    cells: proof_only([[], [], [], [], [], [], [], [], []]),
  }
}

inline fn Totals.add_to(edit self, category: Size, tally: Tally, cells: ProofOnly<List<Cell>>) {
  require category < category_count
  proved require is_tally_of(tally, cells)
  claim @cells == (old @cells).with_item_at(category, (old @cells)[category] + cells)

  @tallies[category].add(tally)
  @cells = proof_only(@cells.with_item_at(category, @cells[category] + cells))
}

pub fn Totals.add(edit self, other: Totals) {
  claim every category in 0..category_count {
    @cells[category] == (old @cells)[category] + other.cells[category]
  }

  for next, tally in other.tallies {
    invariant every category in 0..category_count {
      @cells[category]
        == (old @cells)[category] + if category < next { other.cells[category] } else { [] }
    }

    @add_to(next, tally, proof_only(other.cells[next]))
  }
}

// Counts some spans of a row. `bits` has each category's cells in that row.
pub fn Totals.add_spans(edit self, spans: [Span], bits: [Plane]) {
  require bits.size == category_count
  proved require are_apart(spans)

  // Each cell of the spans is counted once wherever its bit is set, and no other bit is counted.
  claim every category in 0..category_count {
    every row: Int {
      every column: Int {
        @times(category, row, column)
          == (old self).times(category, row, column)
            + Int(spans_have(spans, row, column) and is_set(bits[category], column))
      }
    }
  }

  for at, span in spans {
    invariant every category in 0..category_count {
      every row: Int {
        every column: Int {
          @times(category, row, column)
            == (old self).times(category, row, column)
              + Int(spans_have(spans[..at], row, column) and is_set(bits[category], column))
        }
      }
    }

    spec before = self
    for next, cells in bits {
      invariant every category in 0..category_count {
        @cells[category]
          == before.cells[category]
            + if category < next {
              set_cells(bits[category], span.row, span.start, span.end)
            } else {
              []
            }
      }

      @add_to(
        next,
        tallies.tally_span(cells, span),
        proof_only(set_cells(cells, span.row, span.start, span.end)),
      )
    }

    prove every category in 0..category_count {
      every row: Int {
        every column: Int {
          @times(category, row, column)
            == before.times(category, row, column)
              + Int(span.has(row, column) and is_set(bits[category], column))
        }
      }
    } by {
      tallies.set_cells_differ(bits[category], span.row, span.start, span.end, Cell { row, column })
    }
  }
}
