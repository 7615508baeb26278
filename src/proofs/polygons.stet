// Why the cells that are found a row at a time are those that the polygon covers or cuts.
part of polygons

spec fn near(edges: [Edge], grid: Grid, rows: Rows) -> [Edge] {
  edges.filter(edge => edge.is_near(grid, rows))
}

proof fn centre_is_past(position: Int, half: Int, cell: Int) {
  require half > 0
  claim ((position - half).ceil_div(2 * half) <= cell) == (position <= (2 * cell + 1) * half)
}

proof fn borders_are_past(position: Int, size: Int, cell: Int) {
  require size > 0
  claim (position.floor_div(size) <= cell) == (position < (cell + 1) * size)
  claim (cell < position.ceil_div(size)) == (cell * size < position)
}

proof fn sides_of_bracket(edge: Edge, y: Int, bracket: (Int, Int), x: Int) {
  require edge.top_y < edge.bottom_y
  require edge.side(Place { x: bracket.0, y }) >= 0 and edge.side(Place { x: bracket.0 + 1, y }) < 0
  require edge.side(Place { x: bracket.1, y }) <= 0 and edge.side(Place { x: bracket.1 - 1, y }) > 0
  claim (bracket.0 < x) == (edge.side(Place { x, y }) < 0)
  claim (bracket.1 > x) == (edge.side(Place { x, y }) > 0)
}

// These are the whole numbers at or on either side of the edge's nearest point to this height.
spec fn Edge.is_bracketed(self, y: Int, bracket: (Int, Int)) -> Bool {
  @lead(bracket.0, y) >= 0
    and @lead(bracket.0 + 1, y) < 0
    and @lead(bracket.1, y) <= 0
    and @lead(bracket.1 - 1, y) > 0
}

proof fn leads_of_bracket(edge: Edge, y: Int, bracket: (Int, Int), x: Int) {
  require edge.is_bracketed(y, bracket)
  claim (bracket.0 < x) == (edge.lead(x, y) < 0)
  claim (bracket.1 > x) == (edge.lead(x, y) > 0)
}

proof fn cut_is_between(
  edge: Edge,
  grid: Grid,
  row: Int,
  column: Int,
  enters: (Int, Int),
  leaves: (Int, Int),
) {
  spec width = 2 * grid.cell_width
  spec height = 2 * grid.cell_height

  require edge.top_y < (row + 1) * height, edge.bottom_y > row * height
  require edge.is_bracketed(row * height, enters), edge.is_bracketed((row + 1) * height, leaves)

  claim edge.cuts(grid, row, column)
    == (min(enters.0, leaves.0) < (column + 1) * width and column * width < max(enters.1, leaves.1))

  leads_of_bracket(edge, row * height, enters, column * width)
  leads_of_bracket(edge, row * height, enters, (column + 1) * width)
  leads_of_bracket(edge, (row + 1) * height, leaves, column * width)
  leads_of_bracket(edge, (row + 1) * height, leaves, (column + 1) * width)
}

proof fn only_near_edges_cut(polygon: Polygon, grid: Grid, rows: Rows, row: Int, column: Int) {
  require rows.first <= row < rows.end
  claim polygon.cuts(grid, row, column)
    == any edge in near(edges_of(grid, polygon.rings), grid, rows) { edge.cuts(grid, row, column) }

  unfold polygon.cuts(grid, row, column)
}

spec fn Edge.is_level_with(self, grid: Grid, row: Int) -> Bool {
  @top_y <= (2 * row + 1) * grid.cell_height < @bottom_y
}

// The edge crosses the row at or before this cell. The cell past the row's end has them all.
spec fn Edge.is_crossed_by(self, grid: Grid, row: Int, column: Int) -> Bool {
  @is_level_with(grid, row)
    and (column >= grid.columns or @is_west_of(centre_of(grid, row, column)))
}

spec fn crossed(crossings: [(Size, Size)], row: Int, column: Int) -> Int {
  crossings.count(crossing => crossing.0 == row and crossing.1 <= column)
}

spec fn are_within(crossings: [(Size, Size)], grid: Grid, rows: Rows) -> Bool {
  every crossing in crossings {
    rows.first <= crossing.0 < rows.end and crossing.1 <= grid.columns
  }
}

spec fn are_crossings_of(edges: [Edge], grid: Grid, rows: Rows, crossings: [(Size, Size)]) -> Bool {
  every row in rows.first..rows.end {
    every column in 0..=grid.columns {
      crossed(crossings, row, column) == edges.count(edge => edge.is_crossed_by(grid, row, column))
    }
  }
}

proof fn one_more_crossing(crossings: [(Size, Size)], at: Int, row: Int, column: Int) {
  require 0 <= at < crossings.size
  claim crossed(crossings[..at + 1], row, column)
    == crossed(crossings[..at], row, column)
      + Int(crossings[at].0 == row and crossings[at].1 <= column)
}

proof fn pair_shares_row(crossings: [(Size, Size)], at: Int, columns: Int) {
  require 0 <= at < crossings.size - 1,
    reading_order.is_sorted(crossings, cell => cell),
    crossings[at].1 <= columns
  require crossed(crossings, crossings[at].0, columns) % 2 == 0,
    crossed(crossings[..at], crossings[at].0, columns) % 2 == 0
  claim crossings[at + 1].0 == crossings[at].0
}

// The edge has one end in some set of points, and one outside it.
spec fn Edge.leaves(self, has: fn(Int, Int) -> Bool) -> Bool {
  has(@top_x, @top_y) != has(@bottom_x, @bottom_y)
}

proof fn ring_comes_back(grid: Grid, ring: [Point], points: Int, has: fn(Int, Int) -> Bool) {
  require 0 < points <= ring.size
  decreases points
  claim (ring_edges(grid, ring, points).count(edge => edge.leaves(has)) % 2 == 1)
    == edge_between(grid, ring[ring.size - 1], ring[points - 1]).leaves(has)

  if points > 1 { ring_comes_back(grid, ring, points - 1, has) }
}

// A ring ends where it starts, so it enters any set of points as often as it leaves it.
proof fn rings_come_back(grid: Grid, rings: [List<Point>], has: fn(Int, Int) -> Bool) {
  decreases rings.size
  claim edges_of(grid, rings).count(edge => edge.leaves(has)) % 2 == 0

  if rings.last() is some(last) {
    rings_come_back(grid, rings[..rings.size - 1], has)
    if last.size > 0 { ring_comes_back(grid, last, last.size, has) }
  }
}

proof fn row_is_crossed(polygon: Polygon, grid: Grid, rows: Rows, row: Int, column: Int) {
  spec all = edges_of(grid, polygon.rings)

  require rows.first <= row < rows.end

  claim (near(all, grid, rows).count(edge => edge.is_crossed_by(grid, row, column)) % 2 == 1)
    == (column < grid.columns and polygon.has_centre(grid, row, column))

  prove every edge in all {
    if edge.is_level_with(grid, row) { edge.is_near(grid, rows) }
  }

  centre = centre_of(grid, row, column)
  if column < grid.columns {
    count_same(all, edge => edge.is_crossed_by(grid, row, column), edge => edge.is_west_of(centre))
  } else {
    rings_come_back(grid, polygon.rings, (_, y) => y <= centre.y)
    count_same(
      all,
      edge => edge.is_crossed_by(grid, row, column),
      edge => edge.leaves((_, y) => y <= centre.y),
    )
  }
}

proof fn cell_is_crossed(
  polygon: Polygon,
  grid: Grid,
  rows: Rows,
  crossings: [(Size, Size)],
  row: Int,
  column: Int,
) {
  require are_within(crossings, grid, rows)
  require are_crossings_of(near(edges_of(grid, polygon.rings), grid, rows), grid, rows, crossings)
  claim (crossed(crossings, row, column) % 2 == 1)
    == (rows.first <= row < rows.end
      and 0 <= column < grid.columns
      and polygon.has_centre(grid, row, column))

  if rows.first <= row < rows.end and 0 <= column {
    row_is_crossed(polygon, grid, rows, row, min(column, grid.columns))
    prove crossed(crossings, row, column) == crossed(crossings, row, min(column, grid.columns))
  }
}

proof fn crossings_give_centres(
  polygon: Polygon,
  grid: Grid,
  rows: Rows,
  crossings: [(Size, Size)],
  ordered: [(Size, Size)],
) {
  require are_within(crossings, grid, rows), is_permutation(ordered, crossings)
  require are_crossings_of(near(edges_of(grid, polygon.rings), grid, rows), grid, rows, crossings)
  claim are_within(ordered, grid, rows)
  claim every row: Int {
    every column: Int {
      (crossed(ordered, row, column) % 2 == 1)
        == (rows.first <= row < rows.end
          and 0 <= column < grid.columns
          and polygon.has_centre(grid, row, column))
    }
  } by {
    cell_is_crossed(polygon, grid, rows, crossings, row, column)
  }
}

spec fn are_between(rings: [List<Point>], north: Int, south: Int) -> Bool {
  every ring in rings {
    every point in ring { south <= point.north <= north }
  }
}

spec fn Edge.is_between(self, grid: Grid, north: Int, south: Int) -> Bool {
  2 * (grid.corner.north - north) <= @top_y and @bottom_y <= 2 * (grid.corner.north - south)
}

proof fn ring_edges_are_between(grid: Grid, ring: [Point], points: Int, north: Int, south: Int) {
  require 0 <= points <= ring.size, every point in ring { south <= point.north <= north }
  decreases points
  claim every edge in ring_edges(grid, ring, points) { edge.is_between(grid, north, south) }

  if points > 0 { ring_edges_are_between(grid, ring, points - 1, north, south) }
}

proof fn edges_are_between(grid: Grid, rings: [List<Point>], north: Int, south: Int) {
  require are_between(rings, north, south)
  decreases rings.size
  claim every edge in edges_of(grid, rings) { edge.is_between(grid, north, south) }

  if rings.last() is some(last) {
    edges_are_between(grid, rings[..rings.size - 1], north, south)
    ring_edges_are_between(grid, last, last.size, north, south)
  }
}

proof fn cells_are_between(
  polygon: Polygon,
  grid: Grid,
  north: Int,
  south: Int,
  row: Int,
  column: Int,
) {
  require are_between(polygon.rings, north, south)
  claim if polygon.has_centre(grid, row, column) or polygon.cuts(grid, row, column) {
    (grid.corner.north - north).floor_div(grid.cell_height)
      <= row
      < (grid.corner.north - south).ceil_div(grid.cell_height)
  }

  edges_are_between(grid, polygon.rings, north, south)
  borders_are_past(grid.corner.north - north, grid.cell_height, row)
  prove every edge in edges_of(grid, polygon.rings) {
    if edge.cuts(grid, row, column) or edge.is_west_of(centre_of(grid, row, column)) {
      grid.corner.north - north < (row + 1) * grid.cell_height
        and row * grid.cell_height < grid.corner.north - south
    }
  }
}
