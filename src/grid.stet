// Where the cells lie on the map. Lengths are whole micrometres, so that all geometry is exact.

pub const per_metre = 1_000_000

// 100,000 km either way, which is further than any map of the Earth goes.
pub type Coordinate = Int where -100_000_000 * per_metre <= it <= 100_000_000 * per_metre
pub type CellSide = Coordinate where it > 0

pub data Point { east: Coordinate, north: Coordinate }

pub data Grid {
  corner: Point,  // The north-west corner of the first cell.
  cell_width: CellSide,
  cell_height: CellSide,
  columns: Size,
  rows: Size,
} where columns > 0, rows > 0

// Rounds to the nearest micrometre, which also drops the noise in a mapping program's last digits.
pub fn from_metres(metres: F64) -> Coordinate? {
  Coordinate.of(try (metres * F64(per_metre)).round().to_int())
}

expect from_metres(499_999.999_999_999_9) == 500_000_000_000
expect from_metres(-0.25) == -250_000
expect from_metres(1e9) is none
