// Judges whether a case's zones and permits are soundly drawn, and on the grids' map.
import parallel
import ./cases { Case, Permit, Zone }
import ./geojson { Layer }
import ./grid
import ./polygons { Polygon }
import ./refusals { Refusal }
import ./rings { has_straddling_ring }
import ./trimming

const wrong_map_hint = "Are its coordinates metres on the grids' map?"

fn check_not_web_mercator(file: Str, map_name: Text?) {
  if map_name is some(name) and geojson.is_web_mercator(name) {
    fail Refusal {
      file,
      reason: "is on the map {name}, which is Web Mercator and overstates areas. "
        + "Reproject the whole case, such as to its UTM zone",
    }
  }
}

fn check_one_map(zones: Layer<Zone>, permits: Layer<Permit>) {
  if zones.map_name is some(zones_map)
      and permits.map_name is some(permits_map)
      and not geojson.is_same_map(zones_map, permits_map) {
    fail Refusal {
      file: "permits.geojson",
      reason: "is on the map {permits_map}, but zones.geojson is on {zones_map}. "
        + "Export both on the grids' map",
    }
  }
}

pub fn check_maps(zones: Layer<Zone>, permits: Layer<Permit>) {
  check_not_web_mercator("zones.geojson", zones.map_name)
  check_not_web_mercator("permits.geojson", permits.map_name)
  check_one_map(zones, permits)
}

// Where two outlines in one polygon overlap, the ground would be read as a hole.
pub fn check_rings(case: Case) {
  reason = "has a ring that's partly outside its polygon's first ring. "
    + "Keep a hole inside, and put separate outlines in a MultiPolygon"
  if parallel.find_where(case.zones, zone => zone.parts.any(has_straddling_ring)) is some(at) {
    fail Refusal { file: "zones.geojson", reason: "{case.zones[at].name} {reason}" }
  }

  if parallel.find_where(case.permits, permit => has_straddling_ring(permit.area)) is some(at) {
    fail Refusal { file: "permits.geojson", reason: "{case.permits[at].id} {reason}" }
  }
}

// Part of a zone would be left out of its size if the grids didn't cover it.
pub fn check_zones_are_on_grids(case: Case) {
  for zone in case.zones {
    if not zone.parts.all(
      part => part.rings.all(ring => ring.all(point => case.grid.reaches(point)))
    ) {
      fail Refusal {
        file: "zones.geojson",
        reason: "{zone.name} runs off the grids. {wrong_map_hint}",
      }
    }
  }
}

// A permit goes by the ground that it encloses. This has to follow `check_rings`, which goes by the
// rings as they were drawn.
pub fn trim_areas(edit permits: [Permit]) {
  permits.parallel_each((_, edit permit) => trimming.trim(edit permit.area))
}

// The areas have to be trimmed first.
pub fn check_areas_enclose_ground(permits: [Permit]) {
  if permits.first_where(permit => permit.area.rings.is_empty()) is some(empty) {
    fail Refusal {
      file: "permits.geojson",
      reason: "{empty.id} has an area that encloses no ground, such as a line or a ring that's "
        + "given twice. Redraw it, with each ring once",
    }
  }
}

fn could_be_degrees(area: Polygon) -> Bool {
  area.rings.all(ring => {
    ring.all(point => max(point.east.abs(), point.north.abs()) <= 180 * grid.per_metre)
  })
}

// The positions of the permits' areas that have no cell on the grids. A register may cover a whole
// state, so these are accepted unless one of the two checks below finds them misplaced.
pub fn find_strays(case: Case) -> List<Size> {
  var strays = List<Size>()
  for at, permit in case.permits {
    if not permit.area.is_on(case.grid) { strays.push(at) }
  }

  strays
}

pub fn check_no_stray_is_in_degrees(permits: [Permit], strays: [Size]) {
  at = strays.first_where(stray => could_be_degrees(permits[stray].area)) else return
  fail Refusal {
    file: "permits.geojson",
    reason: "{permits[at].id} has an area off the grids that seems to be in degrees. "
      + "Convert it to metres on the grids' map",
  }
}

pub fn check_not_all_are_strays(permits: [Permit], strays: [Size]) {
  if not strays.is_empty() and strays.size == permits.size {
    fail Refusal { file: "permits.geojson", reason: "no permit is on the grids. {wrong_map_hint}" }
  }
}
