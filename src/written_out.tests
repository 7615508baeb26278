// Turns a made-up case into the files that a user would supply, and its findings into the tables
// that they should get. One of the case's units becomes a metre. This calls none of the program's
// code.
import sim
import time
import ./cases { Case, Permit }
import ./categories { Category }
import ./drafts { Draft, Entry, Frame, Ring }
import ./grid { Grid }
import ./plain { Finding, Survey }
import ./polygons { Polygon }
import ./tallies { Bounds }

fn rings_of(part: Polygon) -> List<Ring> {
  part.rings.map(ring => ring.map(point => (F64(point.east), F64(point.north))))
}

fn geometry(parts: [Polygon]) -> Text {
  if parts is [only] { return drafts.polygon(rings_of(only)) }
  drafts.multi_polygon(parts.map(rings_of))
}

// Areas that follow each other with the same id have to have the same period too.
fn permit_feature(areas: [Permit]) -> Text {
  Permit { id, period, .. } = areas[0]
  (from, to) = (time.Date.from_day_number(period.first), time.Date.from_day_number(period.last))
  drafts.permit(id, geometry(areas.map(it => it.area)), "{from}", "{to}")
}

// A setting of 1 may be left out.
fn setting(name: Str, value: Int) -> Text {
  if value == 1 and Sim.below(2) == 0 { "" } else { "\"{name}\":{value}," }
}

// The surveys are listed in any order, and a cloud mask has a NODATA of its own.
pub fn draft_of(case: Case, surveys: [Survey]) -> Draft {
  var entries = List<Entry>()
  for at, date in case.dates {
    entries.insert(Sim.below(at + 1), Entry.of("{date}", "v{at}"))
  }

  Grid { corner, cell_width, cell_height, columns, rows } = case.grid
  Draft {
    frame: Frame {
      columns,
      rows,
      west: F64(corner.east),
      north: F64(corner.north),
      cell_width: F64(cell_width),
      cell_height: F64(cell_height),
    },
    surveys: List.filled_by(surveys.size, at => drafts.Survey {
      name: "v{at}",
      cells: surveys[at],
      cloud_no_data: sim.one_of([u8(49), 128]),
    }),
    intact_from: case.intact_from,
    settings: setting("confirm_sightings", case.confirm_sightings)
      + setting("list_from_cells", case.list_from_cells),
    entries,
    zones: case.zones.map(zone => drafts.zone(zone.name, geometry(zone.parts))),
    permits: case.permits.chunks_by(permit => permit.id).map(areas => permit_feature(areas)),
  }
}

fn area(grid: Grid, cells: Size) -> Text {
  square_metres = cells * grid.cell_width * grid.cell_height
  "{cells}|{square_metres / 10_000}.{(square_metres % 10_000).zero_pad(4)}"
}

fn edges(grid: Grid, bounds: Bounds?) -> Text {
  box = bounds else return "|||"
  Grid { corner, cell_width, cell_height, .. } = grid
  "{corner.east + box.left * cell_width}|{corner.north - box.bottom * cell_height}|"
    + "{corner.east + box.right * cell_width}|{corner.north - box.top * cell_height}"
}

// The rows of `--csv together` after its heading, with | between their cells.
pub fn category_lines(grid: Grid, finding: Finding) -> List<Text> {
  var lines = List<Text>()
  for category in Category.all {
    tally = finding.tallies[Int(category)]
    lines.push("{category.name}|{area(grid, tally.cells)}|{edges(grid, tally.bounds)}")
  }

  lines.push("total|{area(grid, finding.cells)}||||")
  later = finding.tallies[9]
  lines.push("unpermitted_later|{area(grid, later.cells)}|{edges(grid, later.bounds)}")
  lines
}

// The rows of `--csv zones`, which are the same after each zone's name.
pub fn zone_lines(case: Case, findings: [Finding]) -> List<Text> {
  var lines = List<Text>()
  for at, finding in findings {
    for line in category_lines(case.grid, finding) { lines.push("{case.zones[at].name}|{line}") }
  }

  lines
}

// A zone's rows for the patches that aren't listed.
fn small_lines(case: Case, zone: Str, finding: Finding) -> List<Text> {
  var lines = List<Text>()
  for loss in ["first", "repeat"] {
    for category in Category.all {
      small = finding.patches.filter_map(((kind, patch)) => {
        is_of_row = kind.category == category and kind.is_repeat == (loss == "repeat")
        if is_of_row and patch.cells < case.list_from_cells { patch } else { none }
      })

      box = Bounds {
        left: small.map(it => it.bounds.left).min() else continue,
        top: small.map(it => it.bounds.top).min() else continue,
        right: small.map(it => it.bounds.right).max() else continue,
        bottom: small.map(it => it.bounds.bottom).max() else continue,
      }

      lines.push(
        "{zone}|small|{category.name}|{loss}||||{area(case.grid, small.sum(it => it.cells))}|"
          + "{small.sum(it => it.regrown)}|{edges(case.grid, box)}"
      )
    }
  }

  lines
}

// The rows of `--csv patches`, written like those of the zones.
pub fn patch_lines(case: Case, findings: [Finding]) -> List<Text> {
  var lines = List<Text>()
  for at, finding in findings {
    for number, (kind, patch) in finding.patches {
      if patch.cells < case.list_from_cells { continue }
      permits = Set.of(patch.permits.map(permit => case.permits[permit].id)).keys().join(", ")
      loss = if kind.is_repeat { "repeat" } else { "first" }
      lines.push(
        "{case.zones[at].name}|{number + 1}|{kind.category.name}|{loss}|"
          + "{case.dates[kind.last_intact]}|{case.dates[kind.first_cleared]}|{permits}|"
          + "{area(case.grid, patch.cells)}|{patch.regrown}|{edges(case.grid, patch.bounds)}"
      )
    }

    lines.append(small_lines(case, case.zones[at].name, finding))
  }

  lines
}
