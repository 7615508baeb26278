// Writes lengths and areas as decimals.
import ./grid { Grid, per_metre }
import ./tallies { Bounds }

// Writes the digits after a decimal point, where `one` is 10 to the power of their number.
inline fn put_fraction(edit out: List<u8>, fraction: Int, one: Int) {
  point = out.size
  out.extend_number(one + fraction, 10)
  out[point] = '.'
}

// Has no zeros at the end of a fraction.
pub inline fn put_metres(edit out: List<u8>, micrometres: Int) {
  if micrometres < 0 { out.push('-') }
  out.extend_number(micrometres.abs() / per_metre, 10)
  fraction = micrometres.abs() % per_metre
  if fraction == 0 { return }
  put_fraction(edit out, fraction, per_metre)
  while out.last() == '0' { out.pop() }
}

// Rounded to the nearest square metre.
pub fn put_hectares(edit out: List<u8>, grid: Grid, cells: Size) {
  square_metre = i128(per_metre) * per_metre
  area = Int((i128(cells) * grid.cell_width * grid.cell_height + square_metre / 2) / square_metre)
  out.extend_number(area / 10_000, 10)
  put_fraction(edit out, area % 10_000, 10_000)
}

pub fn metres(micrometres: Int) -> Text {
  var out = List<u8>()
  put_metres(edit out, micrometres)
  out.into_text_lossy()
}

pub fn hectares(grid: Grid, cells: Size) -> Text {
  var out = List<u8>()
  put_hectares(edit out, grid, cells)
  out.into_text_lossy()
}

pub const edge_names: List<Text> = ["west", "south", "east", "north"]

// In micrometres, in the order of `edge_names`.
pub inline fn edges(grid: Grid, box: Bounds) -> [Int; 4] {
  [
    grid.corner.east + box.left * grid.cell_width,
    grid.corner.north - box.bottom * grid.cell_height,
    grid.corner.east + box.right * grid.cell_width,
    grid.corner.north - box.top * grid.cell_height,
  ]
}
