// A zone's tallies: one for each category, and one for unpermitted_later.
import ./categories { tally_count }
import ./regions { Span, are_apart, spans_have }
import ./sightings { Plane }
import ./tallies { Cell, Tally, is_set, is_tally_of, set_cells }

pub type Totals {
  pub readonly tallies: [Tally; tally_count],
  pub readonly cells: ProofOnly<List<List<Cell>>>,  // Those that each tally has counted.
}
  // Each tally has the number of its cells, and the smallest box around them.
  claim @cells.size == tally_count
    and every tally in 0..tally_count { is_tally_of(@tallies[tally], @cells[tally]) }

// How many times a tally has counted a cell.
pub spec fn Totals.times(self, tally: Int, row: Int, column: Int) -> Int {
  (@cells.get(tally) else []).count_of(Cell { row, column })
}

pub fn Totals.new() -> Totals {
  claim every tally in 0..tally_count { result.cells[tally].is_empty() }

  Totals {
    tallies: [Tally {}; tally_count],
    cells: proof_only([[], [], [], [], [], [], [], [], [], []]),
  }
}

inline fn Totals.add_to(edit self, tally: Size, more: Tally, cells: ProofOnly<List<Cell>>) {
  require tally < tally_count
  proved require is_tally_of(more, cells)
  claim @cells == (old @cells).with_item_at(tally, (old @cells)[tally] + cells)

  @tallies[tally].add(more)
  @cells = proof_only(@cells.with_item_at(tally, @cells[tally] + cells))
}

pub fn Totals.add(edit self, other: Totals) {
  claim every tally in 0..tally_count { @cells[tally] == (old @cells)[tally] + other.cells[tally] }

  for next, more in other.tallies {
    invariant every tally in 0..tally_count {
      @cells[tally] == (old @cells)[tally] + if tally < next { other.cells[tally] } else { [] }
    }

    @add_to(next, more, proof_only(other.cells[next]))
  }
}

// Counts some spans of a row. `bits` has each tally's cells in that row.
pub fn Totals.add_spans(edit self, spans: [Span], bits: [Plane]) {
  require bits.size == tally_count
  proved require are_apart(spans)

  // Each cell of the spans is counted once wherever its bit is set, and no other bit is counted.
  claim every tally in 0..tally_count {
    every row: Int {
      every column: Int {
        @times(tally, row, column)
          == (old self).times(tally, row, column)
            + Int(spans_have(spans, row, column) and is_set(bits[tally], column))
      }
    }
  }

  for at, span in spans {
    invariant every tally in 0..tally_count {
      every row: Int {
        every column: Int {
          @times(tally, row, column)
            == (old self).times(tally, row, column)
              + Int(spans_have(spans[..at], row, column) and is_set(bits[tally], column))
        }
      }
    }

    spec before = self
    for next, cells in bits {
      invariant every tally in 0..tally_count {
        @cells[tally]
          == before.cells[tally]
            + if tally < next { set_cells(bits[tally], span.row, span.start, span.end) } else { [] }
      }

      @add_to(
        next,
        tallies.tally_span(cells, span),
        proof_only(set_cells(cells, span.row, span.start, span.end)),
      )
    }

    prove every tally in 0..tally_count {
      every row: Int {
        every column: Int {
          @times(tally, row, column)
            == before.times(tally, row, column)
              + Int(span.has(row, column) and is_set(bits[tally], column))
        }
      }
    } by {
      tallies.set_cells_differ(bits[tally], span.row, span.start, span.end, Cell { row, column })
    }
  }
}
