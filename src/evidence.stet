// Reads a case's folder. This is the only module that touches files.
import cores
import file_details
import io
import parallel
import system { FileTime }
import time
import unix { Metadata, Process }
import ./bands { Source }
import ./trimming
import ./cases { Case, Permit, Zone }
import ./findings { Findings, Gatherer }
import ./grid { Grid }
import ./headers { Header }
import ./history { Needed, max_confirm_sightings }
import ./layout { Extents }
import ./listings { Listed }
import ./refusals { Refusal, parse_json }
import ./shapes
import ./polygons { Polygon }
import ./regions { Rows }
import ./rings { has_straddling_ring }
import ./scanners { Detail }
import ./sightings { Legend }
import ./stripes
import ./geojson { Layer }

// Which file this is, and which version of it. `cp -p` puts `modified` back, but only the system
// sets `changed`. The time of the last access is left out, since other programs may read the file.
data Stamp { device: Int, inode: Int, size: Int, modified: FileTime, changed: FileTime }

fn Stamp.of(file: io.File) -> Stamp {
  Metadata { device, inode, size, modified, changed, .. } = file_details.metadata_of(file)
  Stamp { device, inode, size, modified, changed }
}

// A .bil file, as it was when its size was checked. It's kept open if the system allows that many.
type Raster { name: Text, path: Path, header: Header, stamp: Stamp, file: io.File? }
  claim @stamp.size == @header.grid.columns * @header.grid.rows

type Survey { vegetation: Raster, cloud: Raster }

pub type Evidence {
  pub readonly case: Case,
  surveys: List<Survey>,

  // The ids of the permits with an area that has no cell on the grids. A misplaced permit would
  // make lawful clearing look unpermitted, so the user has to hear of these.
  pub readonly stray_permits: List<Text>,
}
  // Figures only come from grids that line up.
  claim every survey in @surveys {
    survey.vegetation.header.grid == @case.grid and survey.cloud.header.grid == @case.grid
  }

  // Each survey's vegetation is a file of its own, and no survey has that file as its cloud mask.
  claim has_own_vegetation(@surveys)

  // If one survey has a value for ground that it didn't see, they all do.
  claim agree_on_no_data(@surveys)

spec fn has_own_vegetation(surveys: [Survey]) -> Bool {
  every at, survey in surveys {
    every other_at, other in surveys {
      survey.vegetation.stamp != other.cloud.stamp
        and (at == other_at or survey.vegetation.stamp != other.vegetation.stamp)
    }
  }
}

spec fn agree_on_no_data(surveys: [Survey]) -> Bool {
  (every survey in surveys { survey.vegetation.header.no_data is none })
    or (every survey in surveys { survey.vegetation.header.no_data is not none })
}

fn path_in(folder: Path, name: Str) -> Path {
  folder.resolve_inside(name) catch _ {
    fail Refusal { file: name, reason: "isn't a path inside the case's folder" }
  }
}

fn parse_zones(source: [u8]) -> Layer<Zone> {
  parse_json("zones.geojson", source, geojson.read_zones)
}

// The two files are parsed side by side. If both are at fault, the zones are reported.
fn read_shapes(folder: Path) -> (Layer<Zone>, Layer<Permit>) {
  zones = io.read(path_in(folder, "zones.geojson"))
  permits = io.read(path_in(folder, "permits.geojson")) catch e {
    _ = parse_zones(zones)
    fail e
  }

  parallel.both_complete(
    () => parse_zones(zones),
    () => parse_json("permits.geojson", permits, geojson.read_permits),
  )
}

fn check_raster(folder: Path, name: Str, keeps_open: Bool) -> Raster {
  stem = name.strip_suffix(".bil") else fail Refusal { file: name, reason: "isn't a .bil file" }
  path = path_in(folder, name)
  file = io.open(path)
  stamp = Stamp.of(file)
  text = io.read_text(path_in(folder, "{stem}.hdr"))
  header = headers.parse(text) catch e { fail Refusal { file: "{stem}.hdr", reason: e.reason } }
  Grid { columns, rows, .. } = header.grid
  if columns.checked_mul(rows) != stamp.size {
    fail Refusal {
      file: name,
      reason: "has {stamp.size} bytes, but should have {columns} by {rows}",
    }
  }

  Raster { name, path, header, stamp, file: if keeps_open { file } else { none } }
}

fn check_survey(folder: Path, listed: Listed, keeps_open: Bool) -> Survey {
  vegetation = check_raster(folder, listed.vegetation, keeps_open)
  cloud = check_raster(folder, listed.cloud, keeps_open)
  if cloud.header.no_data == 0 {
    fail Refusal { file: cloud.name, reason: "has NODATA 0, but in a cloud mask 0 means clear sky" }
  }

  Survey { vegetation, cloud }
}

fn Raster.check_lines_up(self, first: Raster) {
  if @header.grid != first.header.grid {
    fail Refusal { file: @name, reason: "doesn't line up with {first.name}" }
  }
}

fn shared_grid(surveys: [Survey]) -> Grid {
  claim if succeeds {
    every survey in surveys {
      survey.vegetation.header.grid == result and survey.cloud.header.grid == result
    }
  }

  first = surveys[0].vegetation
  for survey in surveys {
    survey.vegetation.check_lines_up(first)
    survey.cloud.check_lines_up(first)
  }

  first.header.grid
}

// A grid that's named twice is a slip in case.json, which would give a survey the wrong ground or
// the wrong cloud. A Stamp has the file's identity, so this sees through links.
fn check_own_vegetation(surveys: [Survey], dates: [time.Date]) {
  claim if succeeds { has_own_vegetation(surveys) }

  for at, survey in surveys {
    Raster { name, stamp, .. } = survey.vegetation
    used = "{name} is the vegetation of {dates[at]}"
    for other_at, other in surveys {
      if other.cloud.stamp == stamp {
        fail Refusal { file: "case.json", reason: "{used}, so it can't be a cloud mask too" }
      }

      if other_at != at and other.vegetation.stamp == stamp {
        fail Refusal {
          file: "case.json",
          reason: "{used}, so it can't be that of {dates[other_at]} too",
        }
      }
    }
  }
}

fn Raster.header_name(self) -> Text { "{@name.trim_suffix(".bil")}.hdr" }

// A header that has lost its NODATA line looks sound by itself, so it's compared with the others.
fn check_no_data(surveys: [Survey]) {
  claim if succeeds { agree_on_no_data(surveys) }

  lacking = surveys.first_where(survey => survey.vegetation.header.no_data is none) else return
  other = surveys.first_where(survey => survey.vegetation.header.no_data is not none) else return
  fail Refusal {
    file: lacking.vegetation.header_name(),
    reason: "has no NODATA line, but {other.vegetation.header_name()} has one. "
      + "Put it back, or unseen ground could count as clearing",
  }
}

// How many grids may be kept open. The rest of the system's limit is left for the cores.
pub fn spare_files() -> Int {
  if Process.resource_limit(:files) is :ok(limit, _) { limit / 4 } else { 0 }
}

// If a case has several faults, the order of these steps decides which one is reported.
pub fn load(folder: Path, max_open: Int) -> Evidence {
  listing = parse_json("case.json", io.read(path_in(folder, "case.json")), listings.parse)
  keeps_open = 2 * listing.surveys.size <= max_open
  surveys = listing.surveys.map(listed => check_survey(folder, listed, keeps_open))
  cells = shared_grid(surveys)
  (zones, permits) = read_shapes(folder)
  shapes.check_maps(zones, permits)
  var case = Case {
    grid: cells,
    intact_from: listing.intact_from,
    confirm_sightings: listing.confirm_sightings,
    list_from_cells: listing.list_from_cells,
    dates: listing.surveys.map(listed => listed.date),
    zones: take zones.features,
    permits: take permits.features,
  }

  check_own_vegetation(surveys, case.dates)
  check_no_data(surveys)
  shapes.check_rings(case)
  shapes.check_zones_are_on_grids(case)
  shapes.trim_areas(edit case.permits)
  shapes.check_areas_enclose_ground(case.permits)
  strays = shapes.find_strays(case)
  shapes.check_no_stray_is_in_degrees(case.permits, strays)
  shapes.check_not_all_are_strays(case.permits, strays)
  Evidence { stray_permits: Set.of(strays.map(at => case.permits[at].id)).keys(), case, surveys }
}

fn read_whole(file: io.File, at: Int, edit into: [u8]) {
  if file.read_at(at, edit into) != into.size { fail file.error(:changed) }
}

fn Raster.read(self, at: Int, edit into: [u8]) {
  if @file is some(file) { return read_whole(file, at, edit into) }
  file = io.open(@path)
  read_whole(file, at, edit into)
  if Stamp.of(file) != @stamp { fail file.error(:changed) }
}

// This goes by the file's name, so it also notices if another file has taken its place.
fn Raster.check_unchanged(self) {
  file = io.open(@path)
  if Stamp.of(file) != @stamp { fail file.error(:changed) }
}

fn Evidence.read(self, source: Source, at: Size, edit into: [u8]) {
  match source {
    :vegetation(survey) => @surveys[survey].vegetation.read(at, edit into)
    :cloud(survey) => @surveys[survey].cloud.read(at, edit into)
  }
}

// All the zones together are only counted `with_together`, since that takes a little longer.
pub fn Evidence.examine(self, detail: Detail, with_together: Bool = false) -> Findings {
  legends = @surveys.map(survey => {
    Legend { intact_from: @case.intact_from, no_data: survey.vegetation.header.no_data }
  })

  extents = Extents.of(@case)
  band_rows = bands.rows_for(@case.grid.columns)
  gatherer = cores.fold(
    stripes.divide(Rows.around(extents.zones), band_rows, cores.count()),
    :in_order,
    Gatherer.new(@case.zones.size, with_together),
    stripe => stripes.scan(
      @case,
      extents,
      legends,
      detail,
      with_together,
      stripe,
      band_rows,
      (source, at, edit into) => { @read(source, at, edit into) },
    ),
    (edit gatherer, take shares) => gatherer.add(shares),
  )

  for survey in @surveys {
    survey.vegetation.check_unchanged()
    survey.cloud.check_unchanged()
  }

  gatherer.finish(detail)
}
