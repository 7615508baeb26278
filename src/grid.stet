// Where the cells lie on the map. Lengths are whole micrometres, so that all geometry is exact.

pub const per_metre = 1_000_000

// 100,000 km either way, which is further than any map of the Earth goes.
pub type Coordinate = Int where -100_000_000 * per_metre <= it <= 100_000_000 * per_metre
pub type CellSide = Coordinate where it > 0

pub data Point { east: Coordinate, north: Coordinate }

pub data Grid {
  corner: Point,  // The north-west corner of the first cell.
  cell_width: CellSide,
  cell_height: CellSide,
  columns: Size,
  rows: Size,
} where columns > 0, rows > 0

// A point may be a little outside, as when the grid was cropped to a boundary, but never so far
// that a shape through it could take in the centre of a cell that the grid lacks.
pub fn Grid.reaches(self, point: Point) -> Bool {
  (x, y) = (point.east - @corner.east, @corner.north - point.north)
  -@cell_width < 2 * x < (2 * @columns + 1) * @cell_width
    and -@cell_height < 2 * y < (2 * @rows + 1) * @cell_height
}

test "a grid reaches to just short of the next cells' centres" {
  grid = Grid {
    corner: Point { east: 0, north: 0 },
    cell_width: 10,
    cell_height: 4,
    columns: 2,
    rows: 3,
  }

  expect [-5, -4, 24, 25].map(east => grid.reaches(Point { east, north: 0 }))
    == [false, true, true, false]
  expect [2, 1, -13, -14].map(north => grid.reaches(Point { east: 0, north }))
    == [false, true, true, false]
}

// Rounds to the nearest micrometre, which also drops the noise in a mapping program's last digits.
pub fn from_metres(metres: F64) -> Coordinate? {
  Coordinate.of(try (metres * F64(per_metre)).round().to_int())
}

expect from_metres(499_999.999_999_999_9) == 500_000_000_000
expect from_metres(-0.25) == -250_000
expect from_metres(1e9) is none
