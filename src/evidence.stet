// Loads a case's folder, and refuses it unless it passes every check.
import parallel
import ./bands { Source }
import ./case_files
import ./cases { Case, Permit, Zone }
import ./geojson { Layer }
import ./listings
import ./rasters { Survey, agree_on_no_data, has_own_vegetation }
import ./refusals { parse_json }
import ./shapes
import ./sightings { Legend }

pub type Evidence {
  pub readonly case: Case,
  surveys: List<Survey>,

  // The ids of the permits with an area that has no cell on the grids. A misplaced permit would
  // make lawful clearing look unpermitted, so the user has to hear of these.
  pub readonly stray_permits: List<Text>,
}
  // Figures only come from grids that line up.
  claim every survey in @surveys {
    survey.vegetation.header.grid == @case.grid and survey.cloud.header.grid == @case.grid
  }

  // Each survey's vegetation is a file of its own, and no survey has that file as its cloud mask.
  claim has_own_vegetation(@surveys)

  // If one survey has a value for ground that it didn't see, they all do.
  claim agree_on_no_data(@surveys)

fn parse_zones(source: [u8]) -> Layer<Zone> {
  parse_json("zones.geojson", source, geojson.read_zones)
}

// The two files are parsed side by side. If both are at fault, the zones are reported.
fn read_shapes(folder: Path) -> (Layer<Zone>, Layer<Permit>) {
  zones = case_files.read(folder, "zones.geojson")
  permits = case_files.read(folder, "permits.geojson") catch e {
    _ = parse_zones(zones)
    fail e
  }

  parallel.both_complete(
    () => parse_zones(zones),
    () => parse_json("permits.geojson", permits, geojson.read_permits),
  )
}

// If a case has several faults, the order of these steps decides which one is reported.
pub fn load(folder: Path, max_open: Int) -> Evidence {
  listing = parse_json("case.json", case_files.read(folder, "case.json"), listings.parse)
  keeps_open = 2 * listing.surveys.size <= max_open
  surveys = listing.surveys.map(listed => Survey.open(folder, listed, keeps_open))
  cells = rasters.shared_grid(surveys)
  (zones, permits) = read_shapes(folder)
  shapes.check_maps(zones, permits)
  var case = Case {
    grid: cells,
    intact_from: listing.intact_from,
    confirm_sightings: listing.confirm_sightings,
    list_from_cells: listing.list_from_cells,
    dates: listing.surveys.map(listed => listed.date),
    zones: take zones.features,
    permits: take permits.features,
  }

  rasters.check_own_vegetation(surveys, case.dates)
  rasters.check_no_data(surveys)
  shapes.check_rings(case)
  shapes.check_zones_are_on_grids(case)
  shapes.trim_areas(edit case.permits)
  shapes.check_areas_enclose_ground(case.permits)
  strays = shapes.find_strays(case)
  shapes.check_no_stray_is_in_degrees(case.permits, strays)
  shapes.check_not_all_are_strays(case.permits, strays)
  Evidence { stray_permits: Set.of(strays.map(at => case.permits[at].id)).keys(), case, surveys }
}

// What each survey's bytes mean.
pub fn Evidence.legends(self) -> List<Legend> {
  @surveys.map(survey => {
    Legend { intact_from: @case.intact_from, no_data: survey.vegetation.header.no_data }
  })
}

// What this reads can only be trusted once `check_unchanged` has passed.
pub fn Evidence.read(self, source: Source, at: Size, edit into: [u8]) {
  match source {
    :vegetation(survey) => @surveys[survey].vegetation.file.read(at, edit into)
    :cloud(survey) => @surveys[survey].cloud.file.read(at, edit into)
  }
}

pub fn Evidence.check_unchanged(self) {
  for survey in @surveys {
    survey.vegetation.file.check_unchanged()
    survey.cloud.file.check_unchanged()
  }
}
