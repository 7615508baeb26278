// Makes up cases for the tests.
import sim
import time
import ./cases { Case, Permit, Zone }
import ./grid { Grid, Point }
import ./permits { Period }
import ./plain { Survey }
import ./plain_geometry {
  any_polygon, box, encloses_ground, is_misplaced_in_degrees, is_off_grid, is_outside, small_grid,
}
import ./polygons { Polygon }

// The days are few, so that permits often begin or end on a survey's day, or follow each other.
pub fn any_case() -> Case {
  grid = small_grid(sim.one_of([1, 5, 12, 63, 64, 65, 140]), 1 + Sim.below(7))
  var day = Sim.below(3)
  dates = List.filled_by(2 + Sim.below(sim.one_of([6, 12])), _ => {
    day += 1 + Sim.below(3)
    time.Date.from_day_number(day)
  })

  zones = List.filled_by(1 + Sim.below(3), at => {
    Zone { name: "zone {at}", parts: List.filled_by(1 + Sim.below(2), _ => any_polygon(grid)) }
  })

  permits = List.filled_by(Sim.below(7), at => {
    first = Sim.below(day + 2)
    Permit {
      id: "P{at}",
      period: Period { first, last: first + Sim.below(12) },
      area: any_polygon(grid),
    }
  })

  confirm_sightings = min(sim.one_of([1, 1, 2, 2, 3, 1 + Sim.below(8)]), dates.size - 1)
  list_from_cells = sim.one_of([1, 1, 2, 3, 10, 1_000_000])
  Case { grid, intact_from: 50, confirm_sightings, list_from_cells, dates, zones, permits }
}

// Keeps all of each later ring's corners on one side of the first ring. Their sides may still
// cross.
fn untangle(edit polygon: Polygon) {
  outline = copy polygon.rings[0]
  for edit ring in polygon.rings[1..] {
    first = ring[0]
    for edit corner in ring {
      if is_outside(outline, corner) != is_outside(outline, first) { corner = first }
    }
  }
}

// A case that the program accepts: its zones stay on the grid, and so does one permit. Some permits
// have several areas. Each encloses some ground, and one that's off the grid is too far away to be
// in degrees.
pub fn any_acceptable_case() -> Case {
  var case = any_case()
  Grid { corner, cell_width, cell_height, columns, rows } = case.grid
  for edit zone in case.zones {
    for edit part in zone.parts {
      part.rings = part.rings.map(ring => ring.map(point => Point {
        east: point.east.clamp(corner.east, corner.east + columns * cell_width),
        north: point.north.clamp(corner.north - rows * cell_height, corner.north),
      }))

      untangle(edit part)
    }
  }

  for at, permit in copy case.permits {
    if at > 0 and Sim.below(3) == 0 {
      case.permits[at] = Permit { ..case.permits[at - 1], area: permit.area }
    }
  }

  in_first_cell = Point { east: corner.east + 1, north: corner.north - 1 }
  for at, edit permit in case.permits {
    if at == 0 { permit.area.rings[0][0] = in_first_cell }
    untangle(edit permit.area)
    if not encloses_ground(permit.area) or at == 0 and is_off_grid(permit.area, case.grid) {
      permit.area = box(corner, in_first_cell)
    }

    if not is_misplaced_in_degrees(permit.area, case.grid) { continue }
    permit.area.rings =
      permit.area.rings.map(ring => ring.map(point => Point { ..point, north: point.north + 1000 }))
  }

  case
}

// An area whose coordinates are about as large as degrees can be. It's usually off the grid.
pub fn any_area_near_degrees() -> Polygon {
  coordinates = [-181, -180, -180, -179, -18, 0, 131, 131, 179, 180, 180, 181]
  corners =
    List.filled_by(3, _ => Point { east: sim.one_of(coordinates), north: sim.one_of(coordinates) })
  Polygon { rings: [corners] }
}

// A path of a few straight legs, which may go far enough to join a stray area to the grid.
fn any_path_from(start: Point, grid: Grid) -> List<Point> {
  var path: List<Point> = [start]
  for at in 0..1 + Sim.below(3) {
    length = Sim.below(sim.one_of([9, 200]))
    onward = Point {
      east: path[at].east + length * (Sim.below(7) - 3),
      north: path[at].north + length * (Sim.below(7) - 3),
    }

    path.push(sim.one_of([onward, plain_geometry.any_point(grid)]))
  }

  path
}

// The same path from its other end, with other corners along its legs.
fn any_way_back(path: [Point]) -> List<Point> {
  var back = List<Point>()
  for at in reverse 1..path.size {
    back.push(path[at])
    steps = plain_geometry.steps(path[at], path[at - 1])
    for _ in 0..min(Sim.below(3), steps.size) { back.push(sim.one_of(steps).1) }
  }

  back + [path[0]]
}

// Adds a spike, a ring with no width or a ring that's given twice, or joins two rings by a slit.
pub fn with_empty_stretch(area: Polygon, grid: Grid) -> Polygon {
  var rings = area.rings
  ring = Sim.below(rings.size)
  at = Sim.below(rings[ring].size)
  (before, after) = (copy rings[ring][..at + 1], copy rings[ring][at..])
  match Sim.below(4) {
    0 if ring < rings.size - 1 => {
      other = rings.remove(rings.size - 1)
      rings[ring] = before + other + [other[0]] + after
    }
    1 => {
      path = any_path_from(plain_geometry.any_point(grid), grid)
      rings.push(path + any_way_back(path))
    }
    2 => {
      path = any_path_from(plain_geometry.any_point(grid), grid)
      closed = path + [path[0]]
      rings += [any_way_back(closed), closed]
    }
    else => {
      path = any_path_from(after[0], grid)
      rings[ring] = before + path[1..] + any_way_back(path)[1..] + after[1..]
    }
  }

  Polygon { rings }
}

// A cell usually copies a neighbour, so that patches have some size and shape.
fn any_cells(case: Case, values: [u8]) -> List<u8> {
  var cells = List<u8>()
  odds = sim.one_of([1, 3, 10, 100])
  for at in 0..case.grid.rows * case.grid.columns {
    neighbour = cells.get(at - sim.one_of([1, case.grid.columns]))
    cells.push(
      if Sim.below(odds) > 0 and neighbour is some(value) { value } else { sim.one_of(values) }
    )
  }

  cells
}

pub fn any_surveys(case: Case) -> List<Survey> {
  case.dates.map(_ => Survey {
    vegetation: any_cells(case, [0, 49, 49, 50, 50, 200, 255]),
    cloud: any_cells(case, [0, 0, 0, 0, 0, 0, 1, 128]),
    no_data: if Sim.below(3) == 0 { none } else { sim.one_of([u8(0), 255]) },
  })
}

// Either all of these have a NODATA, or none does.
pub fn any_acceptable_surveys(case: Case) -> List<Survey> {
  has_no_data = Sim.below(3) > 0
  any_surveys(case).map(survey => {
    Survey { ..survey, no_data: if has_no_data { sim.one_of([u8(0), 255]) } else { none } }
  })
}
