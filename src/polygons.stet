// Finds the cells that a polygon covers.
import ./grid { Grid, Point }
import ./reading_order
import ./regions { Region, Rows, Span, are_ordered, spans_have }

part proofs/polygons, proofs/uncut_cells

// A point is inside if it's inside an odd number of the rings, so an inner ring is a hole. Each
// ring's last point is joined to its first.
pub data Polygon { rings: List<List<Point>> }

// A side of a polygon, with its northern end first. x runs east and y runs south from the grid's
// corner, in half micrometres, so that a cell's centre is a whole number too.
pub data Edge { top_x: Int, top_y: Int, bottom_x: Int, bottom_y: Int }

pub spec fn edge_between(grid: Grid, a: Point, b: Point) -> Edge {
  (top, bottom) = if a.north >= b.north { (a, b) } else { (b, a) }
  Edge {
    top_x: 2 * (top.east - grid.corner.east),
    top_y: 2 * (grid.corner.north - top.north),
    bottom_x: 2 * (bottom.east - grid.corner.east),
    bottom_y: 2 * (grid.corner.north - bottom.north),
  }
}

// The sides that end at the ring's first `points` points.
pub spec fn ring_edges(grid: Grid, ring: [Point], points: Int) -> [Edge] {
  require 0 <= points <= ring.size
  claim every edge in result { edge.top_y <= edge.bottom_y }

  if points == 0 { return [] }
  previous = ring[if points == 1 { ring.size - 1 } else { points - 2 }]
  ring_edges(grid, ring, points - 1) + [edge_between(grid, previous, ring[points - 1])]
}

pub spec fn edges_of(grid: Grid, rings: [List<Point>]) -> [Edge] {
  claim every edge in result { edge.top_y <= edge.bottom_y }

  last = rings.last() else return []
  edges_of(grid, rings[..rings.size - 1]) + ring_edges(grid, last, last.size)
}

// Any point of the map, however fine: it's at x / zoom and y / zoom, in an Edge's units.
pub spec data Place { x: Int, y: Int, zoom: Int = 1 }

spec fn Place.is_in_box(self, west: Int, north: Int, east: Int, south: Int) -> Bool {
  @zoom * west < @x < @zoom * east and @zoom * north < @y < @zoom * south
}

// Positive if the place is west of the edge's line, negative if it's east, and 0 if it's on it.
pub spec fn Edge.side(self, place: Place) -> Int {
  (place.y - place.zoom * @top_y) * (@bottom_x - @top_x)
    - (place.x - place.zoom * @top_x) * (@bottom_y - @top_y)
}

// A line due west from the place meets the edge.
pub spec fn Edge.is_west_of(self, place: Place) -> Bool {
  place.zoom * @top_y <= place.y < place.zoom * @bottom_y and @side(place) <= 0
}

pub spec fn Polygon.contains(self, grid: Grid, place: Place) -> Bool {
  opaque
  edges_of(grid, @rings).count(edge => edge.is_west_of(place)) % 2 == 1
}

spec fn centre_of(grid: Grid, row: Int, column: Int) -> Place {
  Place { x: (2 * column + 1) * grid.cell_width, y: (2 * row + 1) * grid.cell_height }
}

pub spec fn Polygon.has_centre(self, grid: Grid, row: Int, column: Int) -> Bool {
  @contains(grid, centre_of(grid, row, column))
}

// As `side`, for the point of the edge that's nearest to this height.
spec fn Edge.lead(self, x: Int, y: Int) -> Int {
  if y <= @top_y { return @top_x - x }
  if y >= @bottom_y { @bottom_x - x } else { @side(Place { x, y }) }
}

// Some of the edge is level with the box, and that part isn't wholly west or wholly east of it.
spec fn Edge.passes_through(self, west: Int, north: Int, east: Int, south: Int) -> Bool {
  @top_y < south
    and @bottom_y > north
    and (@lead(west, north) > 0 or @lead(west, south) > 0)
    and (@lead(east, north) < 0 or @lead(east, south) < 0)
}

spec fn Edge.cuts(self, grid: Grid, row: Int, column: Int) -> Bool {
  opaque
  (width, height) = (2 * grid.cell_width, 2 * grid.cell_height)
  @passes_through(column * width, row * height, (column + 1) * width, (row + 1) * height)
}

pub spec fn Polygon.cuts(self, grid: Grid, row: Int, column: Int) -> Bool {
  opaque
  any edge in edges_of(grid, @rings) { edge.cuts(grid, row, column) }
}

spec fn Edge.is_near(self, grid: Grid, rows: Rows) -> Bool {
  @bottom_y >= 2 * rows.first * grid.cell_height and @top_y <= 2 * rows.end * grid.cell_height
}

// The sides that come anywhere near these rows.
fn Polygon.edges_near(self, grid: Grid, rows: Rows) -> List<Edge> {
  claim result == near(edges_of(grid, @rings), grid, rows)

  north = grid.corner.north - rows.first * grid.cell_height
  south = grid.corner.north - rows.end * grid.cell_height
  var edges = List<Edge>()
  for done, ring in @rings {
    invariant edges == near(edges_of(grid, @rings[..done]), grid, rows)

    var previous = ring.last() else continue
    for at, point in ring {
      invariant previous == ring[if at == 0 { ring.size - 1 } else { at - 1 }]
      invariant edges
        == near(edges_of(grid, @rings[..done]) + ring_edges(grid, ring, at), grid, rows)

      other = replace(edit previous, point)
      if min(point.north, other.north) > north or max(point.north, other.north) < south { continue }
      (top, bottom) = if other.north >= point.north { (other, point) } else { (point, other) }
      edges.push(Edge {
        top_x: 2 * (top.east - grid.corner.east),
        top_y: 2 * (grid.corner.north - top.north),
        bottom_x: 2 * (bottom.east - grid.corner.east),
        bottom_y: 2 * (grid.corner.north - bottom.north),
      })
    }
  }

  edges
}

// The whole numbers at or on either side of the edge's x at this y. Cells' borders and centres are
// at whole numbers, so these tell exactly which side of one the edge is on.
inline fn Edge.x_at(self, y: Int) -> (Int, Int) {
  proved require @top_y < @bottom_y
  claim @side(Place { x: result.0, y }) >= 0 and @side(Place { x: result.0 + 1, y }) < 0
  claim @side(Place { x: result.1, y }) <= 0 and @side(Place { x: result.1 - 1, y }) > 0

  (across, down) = (@bottom_x - @top_x, @bottom_y - @top_y)
  if (y - @top_y).checked_mul(across) is some(product) {
    floor = product.floor_div(down)
    return (@top_x + floor, @top_x + floor + Int(product.floor_mod(down) != 0))
  }

  product = i128(y - @top_y) * across
  floor = Int(product.floor_div(down))
  (@top_x + floor, @top_x + floor + Int(i128(floor) * down != product))
}

// A polygon may run off the grid. Only its cells on the grid are wanted.
fn clip(position: Int, first: Size, end: Size) -> Size { position.clamp(first, end) }

// The rows that have all of the polygon's cells.
pub fn Polygon.rows(self, grid: Grid) -> Rows {
  claim result.end <= grid.rows
  claim every row in 0..grid.rows {
    every column: Int {
      if @has_centre(grid, row, column) or @cuts(grid, row, column) {
        result.first <= row < result.end
      }
    }
  }

  var north = grid.corner.north - grid.rows * grid.cell_height, south: Int = grid.corner.north
  for ring in @rings {
    for point in ring {
      (north, south) = (max(north, point.north), min(south, point.north))
    }
  }

  prove every row in 0..grid.rows {
    every column: Int {
      if @has_centre(grid, row, column) or @cuts(grid, row, column) {
        (grid.corner.north - north).floor_div(grid.cell_height)
          <= row
          < (grid.corner.north - south).ceil_div(grid.cell_height)
      }
    }
  } by {
    cells_are_between(self, grid, north, south, row, column)
  }

  first = clip((grid.corner.north - north).floor_div(grid.cell_height), 0, grid.rows)
  Rows {
    first,
    end: clip((grid.corner.north - south).ceil_div(grid.cell_height), first, grid.rows),
  }
}

// The first cell of the row whose centre isn't west of the edge.
inline fn Edge.crossing(self, grid: Grid, row: Size) -> Size {
  proved require @is_level_with(grid, row)
  claim result <= grid.columns
  claim every column in 0..grid.columns {
    (result <= column) == @is_west_of(centre_of(grid, row, column))
  } by {
    sides_of_bracket(
      self,
      (2 * row + 1) * grid.cell_height,
      @x_at((2 * row + 1) * grid.cell_height),
      (2 * column + 1) * grid.cell_width,
    )
    centre_is_past(@x_at((2 * row + 1) * grid.cell_height).1, grid.cell_width, column)
  }

  (_, x) = @x_at((2 * row + 1) * grid.cell_height)
  clip((x - grid.cell_width).ceil_div(2 * grid.cell_width), 0, grid.columns)
}

// The rows whose centres are level with some of the edge.
inline fn Edge.centre_rows(self, grid: Grid, rows: Rows) -> (Size, Size) {
  claim rows.first <= result.0 and result.1 <= rows.end
  claim every row in rows.first..rows.end {
    (result.0 <= row < result.1) == @is_level_with(grid, row)
  } by {
    centre_is_past(@top_y, grid.cell_height, row)
  }

  half = grid.cell_height
  (
    clip((@top_y - half).ceil_div(2 * half), rows.first, rows.end),
    clip((@bottom_y - half).ceil_div(2 * half), rows.first, rows.end),
  )
}

// Adds each row that the edge crosses, with that row's crossing.
inline fn Edge.add_crossings(self, grid: Grid, rows: Rows, edit crossings: List<(Size, Size)>) {
  proved require are_within(crossings, grid, rows)
  claim are_within(crossings, grid, rows)
  claim every row in rows.first..rows.end {
    every column in 0..=grid.columns {
      crossed(crossings, row, column)
        == crossed(old crossings, row, column) + Int(@is_crossed_by(grid, row, column))
    }
  }

  (first_row, end_row) = @centre_rows(grid, rows)
  for next in first_row..end_row {
    invariant every row in rows.first..rows.end {
      every column in 0..=grid.columns {
        crossed(crossings, row, column)
          == crossed(old crossings, row, column)
            + Int(row < next and @is_crossed_by(grid, row, column))
      }
    }

    crossings.push((next, @crossing(grid, next)))
  }
}

// The cells that have an odd number of their row's crossings at or before them.
fn spans_between(crossings: [(Size, Size)], columns: ProofOnly<Size>) -> List<Span> {
  proved require reading_order.is_sorted(crossings, cell => cell)
  proved require every crossing in crossings {
    crossing.1 <= columns and crossed(crossings, crossing.0, columns) % 2 == 0
  }

  claim are_ordered(result)
  claim every row: Int {
    every column: Int {
      spans_have(result, row, column) == (crossed(crossings, row, column) % 2 == 1)
    }
  }

  var spans = List<Span>(), at = 0
  while at + 1 < crossings.size {
    invariant 0 <= at <= crossings.size and are_ordered(spans)
    invariant every span in spans {
      at > 0
        and (span.row < crossings[at - 1].0
          or span.row == crossings[at - 1].0 and span.start <= crossings[at - 1].1)
    }

    invariant every row: Int {
      every column: Int {
        spans_have(spans, row, column) == (crossed(crossings[..at], row, column) % 2 == 1)
      }
    }

    (row, start) = crossings[at]
    (_, end) = crossings[at + 1]
    proof pair_shares_row(crossings, at, columns)

    prove every column: Int {
      if start <= column {
        crossed(crossings[..at], row, column) == crossed(crossings[..at], row, columns)
      }
    }

    if start < end { spans.push(Span { row, start, end }) }
    at += 2
  }

  proof if at < crossings.size { one_more_crossing(crossings, at, crossings[at].0, columns) }
  spans
}

// The cells whose centres are inside. A centre that's exactly on a side belongs to the polygon that
// is east of it, or south of it if the side runs due east, so neighbours never share a cell.
pub fn Polygon.centre_cells(self, grid: Grid, rows: Rows) -> Region {
  claim every row: Int {
    every column: Int {
      result.has(row, column)
        == (rows.first <= row < rows.end
          and 0 <= column < grid.columns
          and @has_centre(grid, row, column))
    }
  }

  edges = @edges_near(grid, rows)
  var crossings = List<(Size, Size)>()
  for at, edge in edges {
    invariant are_within(crossings, grid, rows)
      and are_crossings_of(edges[..at], grid, rows, crossings)

    edge.add_crossings(grid, rows, edit crossings)
  }

  ordered = reading_order.sorted(crossings, cell => cell)
  proof crossings_give_centres(self, grid, rows, crossings, ordered)
  Region.of_ordered(spans_between(ordered, proof_only(grid.columns)))
}

// As `x_at`, for the point of the edge that's nearest to this height.
inline fn Edge.x_near(self, y: Int) -> (Int, Int) {
  claim @is_bracketed(y, result)

  if y <= @top_y { return (@top_x, @top_x) }
  if y >= @bottom_y { (@bottom_x, @bottom_x) } else { @x_at(y) }
}

// Adds the cells that the edge passes through.
inline fn Edge.add_cuts(self, grid: Grid, rows: Rows, edit spans: List<Span>) {
  claim every row: Int {
    every column: Int {
      spans_have(spans, row, column)
        == (spans_have(old spans, row, column)
          or rows.first <= row < rows.end
            and 0 <= column < grid.columns
            and @cuts(grid, row, column))
    }
  }

  (width, height) = (2 * grid.cell_width, 2 * grid.cell_height)
  first_row = clip(@top_y.floor_div(height), rows.first, rows.end)
  end_row = clip(@bottom_y.ceil_div(height), rows.first, rows.end)

  prove every row in rows.first..rows.end {
    every column: Int {
      if @cuts(grid, row, column) { first_row <= row < end_row }
    }
  }

  if first_row >= end_row { return }
  var enters = @x_near(first_row * height)
  for next in first_row..end_row {
    leaves = @x_near((next + 1) * height)
    start = clip(min(enters.0, leaves.0).floor_div(width), 0, grid.columns)
    end = clip(max(enters.1, leaves.1).ceil_div(width), 0, grid.columns)
    prove every column in 0..grid.columns {
      (start <= column < end) == @cuts(grid, next, column)
    } by {
      borders_are_past(min(enters.0, leaves.0), width, column)
      borders_are_past(max(enters.1, leaves.1), width, column)
      cut_is_between(self, grid, next, column, enters, leaves)
    }

    if start < end { spans.push(Span { row: next, start, end }) }
    enters = leaves
  }
}

// The cells that a side passes through, and so may be partly in and partly out. A side that only
// runs along a cell's border, or meets its corner, doesn't pass through it.
pub fn Polygon.cut_cells(self, grid: Grid, rows: Rows) -> Region {
  claim every row: Int {
    every column: Int {
      result.has(row, column)
        == (rows.first <= row < rows.end
          and 0 <= column < grid.columns
          and @cuts(grid, row, column))
    }
  }

  edges = @edges_near(grid, rows)
  var spans = List<Span>()
  for at, edge in edges {
    invariant every row: Int {
      every column: Int {
        spans_have(spans, row, column)
          == (rows.first <= row < rows.end
            and 0 <= column < grid.columns
            and any done in 0..at { edges[done].cuts(grid, row, column) })
      }
    }

    edge.add_cuts(grid, rows, edit spans)
  }

  prove every row in rows.first..rows.end {
    every column: Int {
      @cuts(grid, row, column) == any edge in edges { edge.cuts(grid, row, column) }
    }
  } by {
    only_near_edges_cut(self, grid, rows, row, column)
  }

  Region.of(spans)
}

// The place is within the cell's borders, and not on one.
pub spec fn is_in_cell(place: Place, grid: Grid, row: Int, column: Int) -> Bool {
  (width, height) = (2 * grid.cell_width, 2 * grid.cell_height)
  place.zoom > 0
    and place.is_in_box(column * width, row * height, (column + 1) * width, (row + 1) * height)
}

// So the centres and the cut cells together have every cell that a polygon covers any part of. And
// it covers all of a cell that isn't cut, if it has the centre.
pub proof fn uncut_cell_is_like_its_centre(
  polygon: Polygon,
  grid: Grid,
  row: Int,
  column: Int,
  place: Place,
) {
  require is_in_cell(place, grid, row, column), not polygon.cuts(grid, row, column)
  claim polygon.contains(grid, place) == polygon.has_centre(grid, row, column)

  (width, height) = (2 * grid.cell_width, 2 * grid.cell_height)
  centre = centre_of(grid, row, column)

  clear_box_is_uniform(
    grid,
    polygon.rings,
    column * width,
    row * height,
    (column + 1) * width,
    (row + 1) * height,
    place,
    centre,
  )
}

// Whether the polygon covers or cuts any cell. Its first row nearly always settles that.
pub fn Polygon.is_on(self, grid: Grid) -> Bool {
  all = @rows(grid)
  [Rows { ..all, end: min(all.first + 1, all.end) }, all].any(rows => {
    not @cut_cells(grid, rows).spans.is_empty() or not @centre_cells(grid, rows).spans.is_empty()
  })
}
