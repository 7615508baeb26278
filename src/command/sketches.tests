// Draws small cases by hand, for this folder's tests. Each of its other files tries the whole
// command on one subject.
import /src/drafts { Draft, Entry, Frame, Ring, Survey, permit, polygon, zone }
import /src/plain

// Every sketch's north-west corner, as on a real map. Its cells are 10 m across.
const west = 500_000.0
const north = 8_000_000.0

// The corners are in metres east and south of a sketch's north-west corner.
pub fn ring(corners: [(F64, F64)]) -> Ring {
  corners.map(((across, down)) => (west + across, north - down))
}

// The ring around the first `rows`, between two lines that are these many metres from the west.
pub fn box(from: Int, to: Int, rows: Int = 1) -> Ring {
  (left, right, bottom) = (F64(from), F64(to), F64(10 * rows))
  ring([(left, bottom), (right, bottom), (right, 0), (left, 0)])
}

// T is intact, x is cleared, ? is cloud over what would read as cleared, and - is no data.
fn cells_of(picture: Str, no_data: u8?) -> plain.Survey {
  marks = picture.bytes.filter(mark => mark != ' ')
  vegetation = marks.map(mark => match mark {
    'T' => u8(80)
    '-' => 255
    else => 10
  })

  plain.Survey { vegetation, cloud: marks.map(mark => u8(mark == '?')), no_data }
}

// A case with a survey each July, one zone over all of it and no permits. Each picture is a survey,
// with a space between its rows.
pub fn sketch(
  pictures: [Str],
  settings: Str = "",
  first_year: Int = 2023,
  zone_name: Str = "River",
  no_data: u8? = 255,
) -> Draft {
  picture_rows = pictures[0].split(' ').list()
  (columns, rows) = (picture_rows[0].size, picture_rows.size)
  dates = List.filled_by(pictures.size, at => "{first_year + at}-07-01")
  Draft {
    frame: Frame { columns, rows, west, north, cell_width: 10, cell_height: 10 },
    surveys: List.filled_by(dates.size, at => {
      Survey { name: dates[at], cells: cells_of(pictures[at], no_data) }
    }),
    intact_from: 65,
    settings,
    entries: dates.map(date => Entry.of(date, name: date)),
    zones: [zone(zone_name, polygon([box(0, 10 * columns, rows)]))],
    permits: [],
  }
}

// This has every category but unconfirmed.
pub const ridge = Draft {
  ..sketch(["TTTTT T??xT", "x?xxT T?-xx", "xxxxT ?x?xT"], zone_name: "Ridge"),
  permits: [permit("P1", polygon([box(0, 20, 2)]), to: "2024-07-01")],
}

// All but the western column is cleared, and no header has a NODATA.
pub const river = sketch(["TTTT TTTT", "Txxx Txxx"], no_data: none)

pub const flats = sketch(["TTTTTT TTTTTT TTTTTT", "xxxxxx xxxxxx xxxxxx"], zone_name: "Flats")

// The member of a GeoJSON file that declares its map.
pub fn crs(name: Str) -> Text {
  `"crs":{"type":"name","properties":{"name":"` + name + `"}},`
}
