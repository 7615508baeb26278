import sim
import ./cases { Case }
import ./made_up { any_case, any_surveys }
import ./plain { Survey }
import ./sightings { Legend, Sighting }

fn sighted(case: Case, survey: Survey, band: bands.Band) -> List<Sighting> {
  columns = case.grid.columns
  legend = Legend { intact_from: case.intact_from, no_data: survey.no_data }
  var all = List<Sighting>(), row = List.filled(sightings.words_for(columns), Sighting {})
  for at in band.first * columns..band.end * columns by columns {
    (vegetation, cloud) = (survey.vegetation[at..at + columns], survey.cloud[at..at + columns])
    sightings.sight_row(vegetation, cloud, legend, edit row)
    all.extend(row)
  }

  all
}

fn scanned(case: Case, surveys: [Survey], band_rows: Size) -> List<Finding> {
  cells = Layout.of(case)
  var gatherer = Gatherer.new(cells)
  for band in bands.divide(case.grid.rows, band_rows) {
    rows = surveys.map(survey => sighted(case, survey, band))
    gatherer.add(bands.scan(case, cells, band, rows))
  }

  gatherer.finish()
}

test "the findings are the plain version's, wherever the bands are cut" (_seed: u64) {
  case = any_case()
  surveys = any_surveys(case)
  expect scanned(case, surveys, 1 + Sim.below(7)) == plain.findings_of(case, surveys)
}

test "whatever is under the cloud makes no difference" (_seed: u64) {
  case = any_case()
  var surveys = any_surveys(case)
  before = scanned(case, surveys, 3)
  for edit survey in surveys {
    for at, cloud in survey.cloud {
      if cloud != 0 { survey.vegetation[at] = u8(Sim.below(256)) }
    }
  }

  expect scanned(case, surveys, 3) == before
}
