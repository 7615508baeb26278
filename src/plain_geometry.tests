// The plain version of the geometry, which asks about one cell at a time, and shapes to try it on.
import sim
import ./grid { Grid, Point }
import ./polygons { Polygon }

fn sides(polygon: Polygon) -> List<(Point, Point)> {
  polygon.rings.flat_map(
    ring => List.filled_by(ring.size, i => (ring[i], ring[(i + 1) % ring.size]))
  )
}

// Positive if the point is on the left of the line from a to b, and 0 if it's on the line.
fn turn(a: Point, b: Point, east: Int, north: Int) -> Int {
  (b.east - a.east) * (north - a.north) - (b.north - a.north) * (east - a.east)
}

// Counts the sides that a line due west from the point meets.
fn has_point(polygon: Polygon, east: Int, north: Int) -> Bool {
  met = sides(polygon).count(((a, b)) => {
    a.north < north <= b.north and turn(a, b, east, north) <= 0
      or b.north < north <= a.north and turn(b, a, east, north) <= 0
  })

  met % 2 == 1
}

// The cell's sides have to be even.
pub fn has_centre(polygon: Polygon, grid: Grid, row: Int, column: Int) -> Bool {
  east = grid.corner.east + column * grid.cell_width + grid.cell_width / 2
  north = grid.corner.north - row * grid.cell_height - grid.cell_height / 2
  has_point(polygon, east, north)
}

fn is_on(a: Point, b: Point, point: Point) -> Bool {
  Point { east, north } = point
  turn(a, b, east, north) == 0
    and (a.east - east) * (b.east - east) + (a.north - north) * (b.north - north) <= 0
}

// The point is neither inside the ring nor on it.
pub fn is_outside(ring: [Point], point: Point) -> Bool {
  outline = Polygon { rings: [copy ring] }
  not sides(outline).any(((a, b)) => is_on(a, b, point))
    and not has_point(outline, point.east, point.north)
}

pub fn has_straddling_ring(polygon: Polygon) -> Bool {
  polygon.rings[1..].any(ring => {
    0 < ring.count(corner => is_outside(polygon.rings[0], corner)) < ring.size
  })
}

// A side misses a cell if it's wholly beyond one border, or has all four corners on one hand.
fn passes_through(a: Point, b: Point, grid: Grid, row: Int, column: Int) -> Bool {
  west = grid.corner.east + column * grid.cell_width
  east = west + grid.cell_width
  north = grid.corner.north - row * grid.cell_height
  south = north - grid.cell_height
  if max(a.east, b.east) <= west or min(a.east, b.east) >= east { return false }
  if max(a.north, b.north) <= south or min(a.north, b.north) >= north { return false }
  corners = [(west, north), (east, north), (west, south), (east, south)]
  turns = corners.map(((x, y)) => turn(a, b, x, y))
  a == b or turns.any(it => it < 0) and turns.any(it => it > 0)
}

pub fn cuts(polygon: Polygon, grid: Grid, row: Int, column: Int) -> Bool {
  sides(polygon).any(((a, b)) => passes_through(a, b, grid, row, column))
}

// The side, divided at every whole point on it. So no corner is partway along one of its steps.
pub fn steps(a: Point, b: Point) -> List<(Point, Point)> {
  count = (b.east - a.east).gcd(b.north - a.north)
  var reached = a
  List.filled_by(count, _ => {
    next = Point {
      east: reached.east + (b.east - a.east) / count,
      north: reached.north + (b.north - a.north) / count,
    }

    (replace(edit reached, next), next)
  })
}

// The ground on just one side of the step is inside. Crossing it swaps inside and outside once for
// each side that runs along it.
fn is_boundary(polygon: Polygon, from: Point, to: Point) -> Bool {
  sides(polygon).count(((a, b)) => is_on(a, b, from) and is_on(a, b, to)) % 2 == 1
}

pub fn covers_only_part(polygon: Polygon, grid: Grid, row: Int, column: Int) -> Bool {
  sides(polygon).any(((a, b)) => {
    passes_through(a, b, grid, row, column) and steps(a, b).any(((from, to)) => {
      passes_through(from, to, grid, row, column) and is_boundary(polygon, from, to)
    })
  })
}

fn has_boundary_point(polygon: Polygon, test: fn(Point) -> Bool) -> Bool {
  sides(polygon).any(((a, b)) => {
    steps(a, b).any(((from, to)) => (test(from) or test(to)) and is_boundary(polygon, from, to))
  })
}

pub fn encloses_ground(polygon: Polygon) -> Bool { has_boundary_point(polygon, _ => true) }

pub fn is_off_grid(polygon: Polygon, grid: Grid) -> Bool {
  for row in 0..grid.rows {
    for column in 0..grid.columns {
      if has_centre(polygon, grid, row, column) or covers_only_part(polygon, grid, row, column) {
        return false
      }
    }
  }

  true
}

// As a case is written out, with a metre for each of its units.
pub fn is_misplaced_in_degrees(polygon: Polygon, grid: Grid) -> Bool {
  is_off_grid(polygon, grid)
    and not has_boundary_point(polygon, point => max(point.east.abs(), point.north.abs()) > 180)
}

// The cells are so small that corners and sides often fall exactly on their centres and borders.
pub fn small_grid(columns: Size, rows: Size) -> Grid {
  Grid { corner: Point { east: -7, north: 11 }, cell_width: 4, cell_height: 6, columns, rows }
}

// The point may be up to a cell outside the grid.
pub fn any_point(grid: Grid) -> Point {
  Point {
    east: grid.corner.east + Sim.below((grid.columns + 2) * grid.cell_width) - grid.cell_width,
    north: grid.corner.north - Sim.below((grid.rows + 2) * grid.cell_height) + grid.cell_height,
  }
}

pub fn box(a: Point, b: Point) -> Polygon {
  Polygon {
    rings: [[a, Point { east: b.east, north: a.north }, b, Point { east: a.east, north: b.north }]],
  }
}

pub fn any_polygon(grid: Grid) -> Polygon {
  if Sim.below(3) == 0 { return box(any_point(grid), any_point(grid)) }
  Polygon {
    rings: List.filled_by(sim.one_of([1, 1, 2]), _ => {
      List.filled_by(3 + Sim.below(4), _ => any_point(grid))
    }),
  }
}
