// Writes a case's folder for the tests that run the command. This calls none of the program's code.
import server/scenarios { write_file }
import ./plain

// Where a grid lies on the map, in metres.
pub data Frame { columns: Int, rows: Int, west: F64, north: F64, cell_width: F64, cell_height: F64 }

pub fn header(frame: Frame, no_data: u8?) -> Text {
  Frame { columns, rows, west, north, cell_width, cell_height } = frame
  "NCOLS {columns}\nNROWS {rows}\nXDIM {cell_width}\nYDIM {cell_height}\n"
    + "ULXMAP {west + cell_width / 2.0}\nULYMAP {north - cell_height / 2.0}\n"
    + if no_data is some(value) { "NODATA {value}\n" } else { "" }
}

fn list(items: [Text]) -> Text { "[" + items.join(",") + "]" }

// Each corner's east and north on the map. The first isn't repeated at the end.
pub type Ring = List<(F64, F64)>

fn coordinates(rings: [Ring]) -> Text {
  list(rings.map(ring => list((ring + [ring[0]]).map(((east, north)) => "[{east},{north}]"))))
}

pub fn polygon(rings: [Ring]) -> Text {
  `{"type":"Polygon","coordinates":` + coordinates(rings) + "}"
}

pub fn multi_polygon(parts: [List<Ring>]) -> Text {
  `{"type":"MultiPolygon","coordinates":` + list(parts.map(rings => coordinates(rings))) + "}"
}

pub fn feature(properties: Str, geometry: Str) -> Text {
  `{"type":"Feature","properties":{` + properties + `},"geometry":` + geometry + "}"
}

pub fn zone(name: Str, geometry: Str) -> Text { feature("\"name\":\"{name}\"", geometry) }

pub fn permit(id: Str, geometry: Str, from: Str = "2023-01-01", to: Str = "2024-12-31") -> Text {
  feature("\"id\":\"{id}\",\"from\":\"{from}\",\"to\":\"{to}\"", geometry)
}

// `members` go at the top of the file, and each ends with a comma.
pub fn write_features(name: Str, features: [Text], members: Str = "") {
  write_file(
    "c/{name}.geojson",
    `{"type":"FeatureCollection",` + members + `"features":` + list(features) + "}",
  )
}

// A survey's entry in case.json.
pub data Entry { date: Text, vegetation: Text, cloud: Text }

// This names the two files that a draft's survey of that name is written to.
pub fn Entry.of(date: Str, name: Str) -> Entry {
  Entry { date, vegetation: "{name}.bil", cloud: "{name}-cloud.bil" }
}

pub data Survey { name: Text, cells: plain.Survey, cloud_no_data: u8? = none }

// All that goes in a case's folder. It needn't be a case that the program accepts.
pub data Draft {
  frame: Frame,
  surveys: List<Survey>,
  intact_from: Int,
  settings: Text,  // Any other members of case.json. Each ends with a comma.
  entries: List<Entry>,
  zones: List<Text>,
  permits: List<Text>,
}

// The folder is c.
pub fn write_case(draft: Draft) {
  for survey in draft.surveys {
    write_file("c/{survey.name}.bil", survey.cells.vegetation)
    write_file("c/{survey.name}.hdr", header(draft.frame, survey.cells.no_data))
    write_file("c/{survey.name}-cloud.bil", survey.cells.cloud)
    write_file("c/{survey.name}-cloud.hdr", header(draft.frame, survey.cloud_no_data))
  }

  entries = draft.entries.map(it => {
    "\{\"date\":\"{it.date}\",\"vegetation\":\"{it.vegetation}\",\"cloud\":\"{it.cloud}\"}"
  })

  write_file(
    "c/case.json",
    "\{\"intact_from\":{draft.intact_from},{draft.settings}\"surveys\":{list(entries)}}",
  )
  write_features("zones", draft.zones)
  write_features("permits", draft.permits)
}
