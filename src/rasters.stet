// Opens each survey's two grids, and checks them against their headers and against each other.
import time
import ./case_files { WatchedFile }
import ./grid { Grid }
import ./headers { Header }
import ./listings { Listed }
import ./refusals { Refusal }

// A .bil file, which has the size that its header gives.
pub type Raster { name: Text, pub readonly header: Header, pub readonly file: WatchedFile }
  claim @file.stamp.size == @header.grid.columns * @header.grid.rows

pub type Survey { pub readonly vegetation: Raster, pub readonly cloud: Raster }

pub spec fn has_own_vegetation(surveys: [Survey]) -> Bool {
  every at, survey in surveys {
    every other_at, other in surveys {
      survey.vegetation.file.stamp != other.cloud.file.stamp
        and (at == other_at or survey.vegetation.file.stamp != other.vegetation.file.stamp)
    }
  }
}

pub spec fn agree_on_no_data(surveys: [Survey]) -> Bool {
  (every survey in surveys { survey.vegetation.header.no_data is none })
    or (every survey in surveys { survey.vegetation.header.no_data is not none })
}

fn Raster.open(folder: Path, name: Str, keeps_open: Bool) -> Raster {
  stem = name.strip_suffix(".bil") else fail Refusal { file: name, reason: "isn't a .bil file" }
  file = WatchedFile.open(folder, name, keeps_open)
  text = case_files.read_text(folder, "{stem}.hdr")
  header = headers.parse(text) catch e { fail Refusal { file: "{stem}.hdr", reason: e.reason } }
  Grid { columns, rows, .. } = header.grid
  if columns.checked_mul(rows) != file.stamp.size {
    fail Refusal {
      file: name,
      reason: "has {file.stamp.size} bytes, but should have {columns} by {rows}",
    }
  }

  Raster { name, header, file }
}

pub fn Survey.open(folder: Path, listed: Listed, keeps_open: Bool) -> Survey {
  vegetation = Raster.open(folder, listed.vegetation, keeps_open)
  cloud = Raster.open(folder, listed.cloud, keeps_open)
  if cloud.header.no_data == 0 {
    fail Refusal { file: cloud.name, reason: "has NODATA 0, but in a cloud mask 0 means clear sky" }
  }

  Survey { vegetation, cloud }
}

fn Raster.check_lines_up(self, first: Raster) {
  if @header.grid != first.header.grid {
    fail Refusal { file: @name, reason: "doesn't line up with {first.name}" }
  }
}

// Refuses grids that don't line up.
pub fn shared_grid(surveys: [Survey]) -> Grid {
  claim if succeeds {
    every survey in surveys {
      survey.vegetation.header.grid == result and survey.cloud.header.grid == result
    }
  }

  first = surveys[0].vegetation
  for survey in surveys {
    survey.vegetation.check_lines_up(first)
    survey.cloud.check_lines_up(first)
  }

  first.header.grid
}

// A grid that's named twice is a slip in case.json, which would give a survey the wrong ground or
// the wrong cloud. A Stamp has the file's identity, so this sees through links.
pub fn check_own_vegetation(surveys: [Survey], dates: [time.Date]) {
  claim if succeeds { has_own_vegetation(surveys) }

  for at, survey in surveys {
    (name, stamp) = (survey.vegetation.name, survey.vegetation.file.stamp)
    used = "{name} is the vegetation of {dates[at]}"
    for other_at, other in surveys {
      if other.cloud.file.stamp == stamp {
        fail Refusal { file: "case.json", reason: "{used}, so it can't be a cloud mask too" }
      }

      if other_at != at and other.vegetation.file.stamp == stamp {
        fail Refusal {
          file: "case.json",
          reason: "{used}, so it can't be that of {dates[other_at]} too",
        }
      }
    }
  }
}

fn Raster.header_name(self) -> Text { "{@name.trim_suffix(".bil")}.hdr" }

// A header that has lost its NODATA line looks sound by itself, so it's compared with the others.
pub fn check_no_data(surveys: [Survey]) {
  claim if succeeds { agree_on_no_data(surveys) }

  lacking = surveys.first_where(survey => survey.vegetation.header.no_data is none) else return
  other = surveys.first_where(survey => survey.vegetation.header.no_data is not none) else return
  fail Refusal {
    file: lacking.vegetation.header_name(),
    reason: "has no NODATA line, but {other.vegetation.header_name()} has one. "
      + "Put it back, or unseen ground could count as clearing",
  }
}
