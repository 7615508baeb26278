// The plain version of the geometry, which asks about one cell at a time, and shapes to try it on.
import sim
import ./grid { Grid, Point }
import ./polygons { Polygon }

fn sides(polygon: Polygon) -> List<(Point, Point)> {
  polygon.rings.flat_map(
    ring => List.filled_by(ring.size, i => (ring[i], ring[(i + 1) % ring.size]))
  )
}

// Positive if the point is on the left of the line from a to b, and 0 if it's on the line.
fn turn(a: Point, b: Point, east: Int, north: Int) -> Int {
  (b.east - a.east) * (north - a.north) - (b.north - a.north) * (east - a.east)
}

// Counts the sides that a line due west from the point meets.
fn has_point(polygon: Polygon, east: Int, north: Int) -> Bool {
  met = sides(polygon).count(((a, b)) => {
    a.north < north <= b.north and turn(a, b, east, north) <= 0
      or b.north < north <= a.north and turn(b, a, east, north) <= 0
  })

  met % 2 == 1
}

// The cell's sides have to be even.
pub fn has_centre(polygon: Polygon, grid: Grid, row: Int, column: Int) -> Bool {
  east = grid.corner.east + column * grid.cell_width + grid.cell_width / 2
  north = grid.corner.north - row * grid.cell_height - grid.cell_height / 2
  has_point(polygon, east, north)
}

// The point is neither inside the ring nor on it.
pub fn is_outside(ring: [Point], point: Point) -> Bool {
  outline = Polygon { rings: [copy ring] }
  Point { east, north } = point
  is_on = sides(outline).any(((a, b)) => {
    turn(a, b, east, north) == 0
      and (a.east - east) * (b.east - east) + (a.north - north) * (b.north - north) <= 0
  })

  not is_on and not has_point(outline, east, north)
}

pub fn has_straddling_ring(polygon: Polygon) -> Bool {
  polygon.rings[1..].any(ring => {
    0 < ring.count(corner => is_outside(polygon.rings[0], corner)) < ring.size
  })
}

// A side misses a cell if it's wholly beyond one border, or has all four corners on one hand.
pub fn cuts(polygon: Polygon, grid: Grid, row: Int, column: Int) -> Bool {
  west = grid.corner.east + column * grid.cell_width
  east = west + grid.cell_width
  north = grid.corner.north - row * grid.cell_height
  south = north - grid.cell_height
  sides(polygon).any(((a, b)) => {
    if max(a.east, b.east) <= west or min(a.east, b.east) >= east { return false }
    if max(a.north, b.north) <= south or min(a.north, b.north) >= north { return false }
    corners = [(west, north), (east, north), (west, south), (east, south)]
    turns = corners.map(((x, y)) => turn(a, b, x, y))
    a == b or turns.any(it => it < 0) and turns.any(it => it > 0)
  })
}

pub fn is_off_grid(polygon: Polygon, grid: Grid) -> Bool {
  for row in 0..grid.rows {
    for column in 0..grid.columns {
      if has_centre(polygon, grid, row, column) or cuts(polygon, grid, row, column) { return false }
    }
  }

  true
}

// As a case is written out, with a metre for each of its units.
pub fn is_misplaced_in_degrees(polygon: Polygon, grid: Grid) -> Bool {
  is_off_grid(polygon, grid)
    and sides(polygon).all(((corner, _)) => max(corner.east.abs(), corner.north.abs()) <= 180)
}

// The cells are so small that corners and sides often fall exactly on their centres and borders.
pub fn small_grid(columns: Size, rows: Size) -> Grid {
  Grid { corner: Point { east: -7, north: 11 }, cell_width: 4, cell_height: 6, columns, rows }
}

// The point may be up to a cell outside the grid.
fn any_point(grid: Grid) -> Point {
  Point {
    east: grid.corner.east + Sim.below((grid.columns + 2) * grid.cell_width) - grid.cell_width,
    north: grid.corner.north - Sim.below((grid.rows + 2) * grid.cell_height) + grid.cell_height,
  }
}

pub fn box(a: Point, b: Point) -> Polygon {
  Polygon {
    rings: [[a, Point { east: b.east, north: a.north }, b, Point { east: a.east, north: b.north }]],
  }
}

pub fn any_polygon(grid: Grid) -> Polygon {
  if Sim.below(3) == 0 { return box(any_point(grid), any_point(grid)) }
  Polygon {
    rings: List.filled_by(sim.one_of([1, 1, 2]), _ => {
      List.filled_by(3 + Sim.below(4), _ => any_point(grid))
    }),
  }
}
