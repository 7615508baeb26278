import sim

test "a tally counts and bounds only the cells in the span" {
  expect tally_span([0b1011_0001], Span { row: 3, start: 1, end: 7 })
    == Tally { cells: 2, bounds: Bounds { left: 4, top: 3, right: 6, bottom: 4 } }
  expect tally_span([0b1000_0001], Span { row: 3, start: 1, end: 7 }) == Tally {}
}

test "a tally agrees with a count of one cell at a time" (noise: u64) {
  row = List.filled_by(1 + Sim.below(80), _ => {
    sim.one_of([0, 0, u64.max_value(), u64(1) << Sim.below(64), noise])
  })

  start = Sim.below(row.size * 64)
  span = Span { row: 2, start, end: start + 1 + Sim.below(row.size * 64 - start) }
  var columns = List<Size>()
  for column in span.start..span.end {
    if (row[column / 64] >> (column % 64)) & 1 == 1 { columns.push(column) }
  }

  tally = tally_span(row, span)
  expect tally.cells == columns.size
  expect tally.bounds == columns.first().map(left => {
    Bounds { left, top: 2, right: columns[columns.size - 1] + 1, bottom: 3 }
  })
}

test "tallies add up, and an empty one moves no bound" {
  var total = Tally {}
  total.add(Tally { cells: 2, bounds: Bounds { left: 4, top: 3, right: 6, bottom: 4 } })
  total.add(Tally {})
  total.add(Tally { cells: 1, bounds: Bounds { left: 9, top: 1, right: 10, bottom: 2 } })
  expect total == Tally { cells: 3, bounds: Bounds { left: 4, top: 1, right: 10, bottom: 4 } }
}
