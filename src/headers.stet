// Reads the .hdr file that says where an ESRI .bil grid lies, and how its bytes are arranged. Each
// line is a name and a value.
import ./grid { CellSide, Coordinate, Grid, Point }

pub data Header { grid: Grid, no_data: u8? }
pub data BadHeader { reason: Text }

// Each line is removed as it's used, so that a line which might change the bytes' meaning is never
// passed over.
type Lines { values: Map<Text, Text> }

fn Lines.of(text: Str) -> Lines {
  var values = Map<Text, Text>()
  for at, line in text.lines() {
    if line.is_blank() { continue }
    [word, value] = line.words().list()
      else fail BadHeader { reason: "line {at + 1} isn't a name and a value" }
    name = word.upper_ascii()
    if values.has(name) { fail BadHeader { reason: "{name} is given twice" } }
    values[name] = value.upper_ascii()
  }

  Lines { values }
}

fn Lines.required(edit self, name: Str) -> Text {
  @values.swap_remove(name) else fail BadHeader { reason: "{name} is missing" }
}

fn Lines.allow_only(edit self, name: Str, wanted: Str) {
  if @values.swap_remove(name) is some(value) and value != wanted {
    fail BadHeader {
      reason: "{name} has to be {wanted}: a grid is one unsigned byte for each cell",
    }
  }
}

fn Lines.count(edit self, name: Str) -> Size {
  if @required(name).to_int() is some(n) and n > 0 and Size.of(n) is some(size) { return size }
  fail BadHeader { reason: "{name} has to be a whole number above 0" }
}

fn Lines.metres(edit self, name: Str) -> F64 {
  @required(name).to_float() else fail BadHeader { reason: "{name} has to be a number" }
}

fn Lines.no_data(edit self) -> u8? {
  text = try (@values.swap_remove("NODATA") else @values.swap_remove("NODATA_VALUE"))
  if text.to_float() is some(n) and n == n.round() and n.to_int(0, 255) is some(byte) {
    return u8(byte)
  }

  fail BadHeader { reason: "NODATA has to be a whole number from 0 to 255" }
}

// A header that was cut short in any other number wouldn't line up with the rest, but nothing is
// compared with NODATA. So the header can't stop where that could have had another digit.
fn check_not_cut_short(text: Str, no_data: u8?) {
  (before, after) = text.cut_last('\n')
  last_line = (after else before).trim_start().upper_ascii()
  if last_line.starts_with("NODATA")
      and last_line == last_line.trim_end()
      and no_data is some(1..=25) {
    fail BadHeader {
      reason: "NODATA may have been cut short. If it's right, add a line ending after it",
    }
  }
}

const off_the_map = BadHeader { reason: "the grid is off the map" }

fn coordinate(metres: F64) -> Coordinate { grid.from_metres(metres) else fail off_the_map }

// A Grid only keeps its north-west corner, but all of its cells have to be on the map.
fn check_far_corner(east: F64, south: F64) {
  if grid.from_metres(east) is none or grid.from_metres(south) is none { fail off_the_map }
}

// A grid in degrees would give areas that are nonsense, and its cells look tiny.
fn cell_side(metres: F64) -> CellSide {
  side = coordinate(metres)
  if side < grid.per_metre / 100 {
    fail BadHeader {
      reason: "a cell is under 0.01 across: the grid has to be in metres, not degrees",
    }
  }

  side
}

// The rounding of a cell's side adds up from one cell to the next.
fn check_drift(name: Str, metres: F64, rounded: CellSide, cells: Size) {
  side = metres * F64(grid.per_metre)
  if (side - F64(rounded)).abs() * F64(cells) > side / 100.0 {
    fail BadHeader {
      reason: "rounding {name} to a micrometre would move the last cells by over a hundredth of a "
        + "cell. Resample the grids to a cell size with six decimals at most",
    }
  }
}

pub fn parse(text: Str) -> Header {
  var lines = Lines.of(text)
  (columns, rows) = (lines.count("NCOLS"), lines.count("NROWS"))
  (width, height) = (lines.metres("XDIM"), lines.metres("YDIM"))
  (cell_width, cell_height) = (cell_side(width), cell_side(height))

  // The header gives the first cell's centre.
  (west, north) = (lines.metres("ULXMAP") - width / 2.0, lines.metres("ULYMAP") + height / 2.0)
  corner = Point { east: coordinate(west), north: coordinate(north) }
  check_far_corner(west + F64(columns) * width, north - F64(rows) * height)
  no_data = lines.no_data()
  check_not_cut_short(text, no_data)

  lines.allow_only("NBANDS", "1")
  lines.allow_only("NBITS", "8")
  lines.allow_only("PIXELTYPE", "UNSIGNEDINT")
  for name in ["SKIPBYTES", "BANDGAPBYTES"] { lines.allow_only(name, "0") }
  for name in ["BANDROWBYTES", "TOTALROWBYTES"] { lines.allow_only(name, "{columns}") }
  for name, _ in lines.values {
    // These two make no difference to one band of single bytes.
    if name is not "BYTEORDER" | "LAYOUT" { fail BadHeader { reason: "{name} isn't understood" } }
  }

  check_drift("XDIM", width, cell_width, columns)
  check_drift("YDIM", height, cell_height, rows)
  Header { grid: Grid { corner, cell_width, cell_height, columns, rows }, no_data }
}
