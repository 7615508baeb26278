// Scans a band of the grid's rows through all the surveys. Bands don't depend on each other, so
// several can be scanned at once, and only those need to be in memory.
import ./cases { Case }
import ./categories { category_count }
import ./history { Loss }
import ./layout { Layout }
import ./permits { Cover, Verdicts }
import ./sightings { Sighting }
import ./tallies { Tally }

// The rows from `first` up to, but not including, `end`.
pub data Band { first: Size, end: Size } where first < end

pub fn divide(rows: Size, band_rows: Size) -> List<Band> {
  require band_rows > 0

  List.filled_by(rows.ceil_div(band_rows), at => {
    Band { first: at * band_rows, end: min((at + 1) * band_rows, rows) }
  })
}

// What one band holds of one zone.
pub data Share { zone: Size, tallies: [Tally; category_count] = [Tally {}; category_count] }

// The working space for one row, which the band's next row uses again.
type Row {
  covers: List<List<Cover>>,  // For each word.
  planes: List<List<u64>>,    // For each category, its cells in each word.
  history: List<Sighting>,
  losses: List<Loss> = [],
}

fn Row.judge_losses(edit self, case: Case, word: Size) -> Verdicts {
  var firsts = Verdicts {}
  history.find_losses(@history, edit @losses)
  for loss in @losses {
    window = case.window(loss.last_intact, loss.first_cleared)
    verdicts = permits.judge(loss.cells, window, @covers[word])
    if not loss.is_repeat {
      firsts.unpermitted |= verdicts.unpermitted
      firsts.uncertain |= verdicts.uncertain
      firsts.permitted |= verdicts.permitted
    }
  }

  firsts
}

// The row's words start at `offset` in each survey.
fn Row.categorise(edit self, case: Case, surveys: [List<Sighting>], offset: Size) {
  for word in 0..@covers.size {
    for at, survey in surveys { @history[at] = survey[offset + word] }
    outline = history.outline(@history)
    verdicts = if outline.lost == 0 { Verdicts {} } else { @judge_losses(case, word) }
    for category, cells in categories.categorise(outline, verdicts) {
      @planes[category][word] = cells
    }
  }
}

// `surveys` has the band's rows from each survey, one row after another.
pub fn scan(case: Case, layout: Layout, band: Band, surveys: [List<Sighting>]) -> List<Share> {
  require surveys.size == case.dates.size

  var shares = List<Share>(), nearby_permits = List<Size>()
  for zone, cells in layout.zones {
    if not cells.in_rows(band.first, band.end).is_empty() { shares.push(Share { zone }) }
  }

  for permit, cells in layout.permits {
    if cells.reaches_rows(band.first, band.end) { nearby_permits.push(permit) }
  }

  words = sightings.words_for(case.grid.columns)
  var row = Row {
    covers: List.filled(words, List<Cover>()),
    planes: List.filled(category_count, List.filled(words, u64(0))),
    history: List.filled(surveys.size, Sighting {}),
  }

  for number in band.first..band.end {
    for edit covers in row.covers { covers.clear() }
    for permit in nearby_permits {
      layout.permits[permit].add_covers(permit, number, edit row.covers)
    }

    row.categorise(case, surveys, (number - band.first) * words)
    for edit share in shares {
      for span in layout.zones[share.zone].in_rows(number, number + 1) {
        for category, plane in row.planes {
          share.tallies[category].add(tallies.tally_span(plane, span))
        }
      }
    }
  }

  shares
}
