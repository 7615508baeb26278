import sim

// This is laid out as GDAL's EHdr driver writes it.
const sample = """
  BYTEORDER      I
  LAYOUT         BIL
  NROWS          3
  NCOLS          4
  NBANDS         1
  NBITS          8
  BANDROWBYTES   4
  TOTALROWBYTES  4
  PIXELTYPE      UNSIGNEDINT
  ULXMAP         500005
  ULYMAP         7999987.5
  XDIM           10
  YDIM           25
  NODATA         255
  """

fn refusal(from: Str, to: Str) -> Text {
  _ = parse(sample.replace(from, to)) catch e { return e.reason }
  "accepted"
}

test "a header places the grid by its first cell's centre" {
  corner = Point { east: 500_000_000_000, north: 8_000_000_000_000 }
  expected = Header {
    grid: Grid { corner, cell_width: 10_000_000, cell_height: 25_000_000, columns: 4, rows: 3 },
    no_data: 255,
  }

  expect parse(sample) == expected
  expect parse(sample.lower_ascii().replace("\n", "\r\n\r\n")) == expected
  expect parse(sample.replace("NODATA         255", "")).no_data is none
}

test refusal {
  "NROWS          3", ""                  => "NROWS is missing"
  "NROWS          3", "NROWS 0"           => "NROWS has to be a whole number above 0"
  "NROWS          3", "NROWS 3 4"         => "line 3 isn't a name and a value"
  "NROWS          3", "NROWS 99999999999" => "the grid is off the map"
  "NBANDS", "NROWS"                       => "NROWS is given twice"
  "NBANDS", "SCALE"                       => "SCALE isn't understood"
  "500005", "east"                        => "ULXMAP has to be a number"
  "500005", "1e300"                       => "the grid is off the map"
  "255", "-9999"                          => "NODATA has to be a whole number from 0 to 255"
  "255", "0.5"                            => "NODATA has to be a whole number from 0 to 255"
  "NBITS          8", "NBITS 16"          => "NBITS has to be 8: a grid is one unsigned byte for each cell"
}

test "signed cells, padded rows and degrees are refused" {
  expect refusal("UNSIGNEDINT", "SIGNEDINT").starts_with("PIXELTYPE has to be UNSIGNEDINT")
  expect refusal("TOTALROWBYTES  4", "TOTALROWBYTES 8").starts_with("TOTALROWBYTES has to be 4")
  expect refusal("XDIM           10", "XDIM 0.00025").ends_with("in metres, not degrees")
}

// Nothing shows that a whole line is gone, and a header needn't have a NODATA.
test "a header that's cut short never gives another NODATA" {
  value = each(0..256)
  whole = sample.replace("255", "{value}{each("", ".0")}") + each("\n", " \r\n")
  expect parse(whole).no_data == u8(value)
  for size in 0..whole.size {
    text = whole.first_bytes(size)
    header = parse(text) catch _ { continue }
    expect header.no_data == if text.contains("NODATA") { u8(value) } else { none }
  }
}

test "a header needs no last line ending if no digit could be missing" {
  value = each(0, 26, 99, 255)
  expect parse(sample.replace("255", "{value}")).no_data == u8(value)
  expect parse("NODATA 2\n" + sample.replace("NODATA         255", "").trim()).no_data == 2
}

test "no value makes it panic" (line: u8, number: F64, count: Int, is_count: Bool) {
  var lines = sample.lines().map(it => "{it}")
  at = Int(line) % lines.size
  lines[at] = lines[at].first_bytes(15) + if is_count { "{count}" } else { "{number}" }
  header = parse(lines.join("\n")) catch _ { return }
  expect header.grid.cell_width >= 10_000
}

// Says which side of the cells is refused for its rounding, if either is.
fn drifting_side(columns: Int, width: Str, rows: Int, height: Str) -> Text? {
  _ = parse(
    "NCOLS {columns}\nNROWS {rows}\nXDIM {width}\nYDIM {height}\nULXMAP 0\nULYMAP 0"
  ) catch e {
    return e.reason.trim_prefix("rounding ").cut_text(" to a micrometre").0
  }

  none
}

test drifting_side {
  60_000, "0.0213456", 10, "0.0213456"                        => "XDIM"
  10, "0.0213454", 60_000, "0.0213454"                        => "YDIM"
  4_000_000_000, "0.021346", 4_000_000_000, "2.1347e-2"       => none
  4800, "231.656358263958", 4800, "231.656358263958"          => none
  170_000, "9.999999999999998", 150_000, "30.000000000000004" => none
}

// These lengths are in tenths of a micrometre, so the limit is worked out with no floats.
test "a header is accepted exactly if its last cell ends within a hundredth of its place" (
  _seed: u64,
) {
  micrometres = 10_001 + Sim.below(sim.one_of([10, 100_000, 1_000_000]))
  error = Sim.below(11) - 5
  side = 10 * micrometres + error
  most_cells = side / (100 * max(error.abs(), 1))
  cells = sim.one_of([most_cells, most_cells + 1, 1 + Sim.below(2 * most_cells)])
  written = "{side / 10_000_000}.{(side % 10_000_000).zero_pad(7)}"
  is_misplaced = 100 * (cells * side - cells * 10 * micrometres).abs() > side
  expect drifting_side(cells, written, 1, written) == if is_misplaced { "XDIM" } else { none }
  expect drifting_side(1, written, cells, written) == if is_misplaced { "YDIM" } else { none }
}
