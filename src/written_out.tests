// Writes a made-up case as the files that a user would supply, and its findings as the tables that
// they should get. One of the case's units becomes a metre. This calls none of the program's code.
import sim
import time
import ./cases { Case, Permit }
import ./categories { Category }
import ./grid { Grid }
import ./plain { Finding, Survey }
import ./polygons { Polygon }
import ./tallies { Bounds }

fn header(grid: Grid, no_data: u8?) -> Text {
  (x, y) = (grid.corner.east + grid.cell_width / 2, grid.corner.north - grid.cell_height / 2)
  "NCOLS {grid.columns}\nNROWS {grid.rows}\nULXMAP {x}\nULYMAP {y}\n"
    + "XDIM {grid.cell_width}\nYDIM {grid.cell_height}\n"
    + if no_data is some(value) { "NODATA {value}\n" } else { "" }
}

fn list(items: [Text]) -> Text { "[" + items.join(",") + "]" }

fn feature(properties: Str, parts: [Polygon]) -> Text {
  shapes = parts.map(part => list(part.rings.map(ring => {
    list((ring + [ring[0]]).map(point => "[{point.east},{point.north}]"))
  })))

  geometry = if shapes is [only] {
    `"type":"Polygon","coordinates":` + only
  } else {
    `"type":"MultiPolygon","coordinates":` + list(shapes)
  }

  `{"properties":{` + properties + `},"geometry":{` + geometry + "}}"
}

// Areas that follow each other with the same id have to have the same period too.
fn permit_feature(areas: [Permit]) -> Text {
  Permit { id, period, .. } = areas[0]
  (from, to) = (time.Date.from_day_number(period.first), time.Date.from_day_number(period.last))
  feature("\"id\":\"{id}\",\"from\":\"{from}\",\"to\":\"{to}\"", areas.map(it => it.area))
}

// A setting of 1 may be left out.
fn setting(name: Str, value: Int) -> Text {
  if value == 1 and Sim.below(2) == 0 { "" } else { "\"{name}\":{value}," }
}

// The surveys are listed in any order, and a cloud mask has a NODATA of its own.
pub fn files_of(case: Case, surveys: [Survey]) -> List<(Text, List<u8>)> {
  var files = List<(Text, List<u8>)>(), listed = List<Text>()
  for at, survey in surveys {
    files.push(("v{at}.bil", survey.vegetation))
    files.push(("v{at}.hdr", header(case.grid, survey.no_data).into_bytes()))
    files.push(("c{at}.bil", survey.cloud))
    files.push(("c{at}.hdr", header(case.grid, sim.one_of([u8(49), 128])).into_bytes()))
    entry = "\{\"date\":\"{case.dates[at]}\",\"vegetation\":\"v{at}.bil\",\"cloud\":\"c{at}.bil\"}"
    listed.insert(Sim.below(at + 1), entry)
  }

  zones = case.zones.map(zone => feature("\"name\":\"{zone.name}\"", zone.parts))
  permits = case.permits.chunks_by(permit => permit.id).map(areas => permit_feature(areas))
  settings = "\"intact_from\":{case.intact_from},"
    + setting("confirm_sightings", case.confirm_sightings)
    + setting("list_from_cells", case.list_from_cells)
  files + [
    ("case.json", concat(["\{{settings}\"surveys\":{list(listed)}}"])),
    ("zones.geojson", concat(["\{\"features\":{list(zones)}}"])),
    ("permits.geojson", concat(["\{\"features\":{list(permits)}}"])),
  ]
}

fn area(grid: Grid, cells: Size) -> Text {
  square_metres = cells * grid.cell_width * grid.cell_height
  "{cells}|{square_metres / 10_000}.{(square_metres % 10_000).zero_pad(4)}"
}

fn edges(grid: Grid, bounds: Bounds?) -> Text {
  box = bounds else return "|||"
  Grid { corner, cell_width, cell_height, .. } = grid
  "{corner.east + box.left * cell_width}|{corner.north - box.bottom * cell_height}|"
    + "{corner.east + box.right * cell_width}|{corner.north - box.top * cell_height}"
}

// The rows of `--csv together` after its heading, with | between their cells.
pub fn category_lines(grid: Grid, finding: Finding) -> List<Text> {
  var lines = List<Text>()
  for category in Category.all {
    tally = finding.tallies[Int(category)]
    lines.push("{category.name}|{area(grid, tally.cells)}|{edges(grid, tally.bounds)}")
  }

  lines.push("total|{area(grid, finding.cells)}||||")
  later = finding.tallies[9]
  lines.push("unpermitted_later|{area(grid, later.cells)}|{edges(grid, later.bounds)}")
  lines
}

// The rows of `--csv zones`, which are the same after each zone's name.
pub fn zone_lines(case: Case, findings: [Finding]) -> List<Text> {
  var lines = List<Text>()
  for at, finding in findings {
    for line in category_lines(case.grid, finding) { lines.push("{case.zones[at].name}|{line}") }
  }

  lines
}

// A zone's rows for the patches that aren't listed.
fn small_lines(case: Case, zone: Str, finding: Finding) -> List<Text> {
  var lines = List<Text>()
  for loss in ["first", "repeat"] {
    for category in Category.all {
      small = finding.patches.filter_map(((kind, patch)) => {
        is_of_row = kind.category == category and kind.is_repeat == (loss == "repeat")
        if is_of_row and patch.cells < case.list_from_cells { patch } else { none }
      })

      box = Bounds {
        left: small.map(it => it.bounds.left).min() else continue,
        top: small.map(it => it.bounds.top).min() else continue,
        right: small.map(it => it.bounds.right).max() else continue,
        bottom: small.map(it => it.bounds.bottom).max() else continue,
      }

      lines.push(
        "{zone}|small|{category.name}|{loss}||||{area(case.grid, small.sum(it => it.cells))}|"
          + "{small.sum(it => it.regrown)}|{edges(case.grid, box)}"
      )
    }
  }

  lines
}

// The rows of `--csv patches`, written like those of the zones.
pub fn patch_lines(case: Case, findings: [Finding]) -> List<Text> {
  var lines = List<Text>()
  for at, finding in findings {
    for number, (kind, patch) in finding.patches {
      if patch.cells < case.list_from_cells { continue }
      permits = Set.of(patch.permits.map(permit => case.permits[permit].id)).keys().join(", ")
      loss = if kind.is_repeat { "repeat" } else { "first" }
      lines.push(
        "{case.zones[at].name}|{number + 1}|{kind.category.name}|{loss}|"
          + "{case.dates[kind.last_intact]}|{case.dates[kind.first_cleared]}|{permits}|"
          + "{area(case.grid, patch.cells)}|{patch.regrown}|{edges(case.grid, patch.bounds)}"
      )
    }

    lines.append(small_lines(case, case.zones[at].name, finding))
  }

  lines
}
