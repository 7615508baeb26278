// Scans a stripe of the grid's rows through all the surveys, a band at a time. Stripes don't depend
// on each other, so several can be scanned at once, and each has only one band in memory.
import masks
import ./bands { Band, Source }
import ./cases { Case }
import ./categories { Category, category_count }
import ./history { Loss }
import ./layout { Layout }
import ./linker { Linker }
import ./patches { Kind }
import ./permits { Cover, Verdicts }
import ./regions { Rows, Span }
import ./sightings { Legend, Sighting }
import ./tallies { Tally }

// Stripes get shorter toward the end, so that the cores finish together.
pub fn divide(rows: Rows, band_rows: Size, cores: Size) -> List<Rows> {
  require band_rows > 0, cores > 0

  var stripes = List<Rows>(), first = rows.first
  while first < rows.end {
    height = max((rows.end - first) / (4 * cores), 1).round_up(band_rows)
    end = min(first + height, rows.end)
    stripes.push(Rows { first, end })
    first = end
  }

  stripes
}

// What one stripe holds of one zone.
pub data Share {
  zone: Size,
  top_row: Size,
  tallies: [Tally; category_count] = [Tally {}; category_count],
  linkers: Map<Kind, Linker> = Map(),
}

// The cells of one word that had one kind of loss.
data Change { word: Size, kind: Kind, cells: u64, regrown: u64 }

// The working space for one row, which the band's next row uses again.
type Row {
  first_word: Size = 0,
  end_word: Size = 0,
  covers: List<List<Cover>>,  // For each word.
  planes: List<List<u64>>,    // For each category, its cells in each word.
  history: List<Sighting>,
  losses: List<Loss> = [],
  changes: List<Change> = [],  // From west to east.
}

fn add_change(edit changes: List<Change>, word: Size, loss: Loss, category: Category, cells: u64) {
  if cells == 0 { return }
  Loss { last_intact, first_cleared, is_repeat, regrown, .. } = loss
  kind = Kind { first_cleared, last_intact, is_repeat, category }
  changes.push(Change { word, kind, cells, regrown })
}

// Records each loss in the word, and returns the verdicts on the cells' first losses.
fn Row.judge_losses(edit self, case: Case, word: Size) -> Verdicts {
  var firsts = Verdicts {}
  history.find_losses(@history, edit @losses)
  for loss in @losses {
    window = case.window(loss.last_intact, loss.first_cleared)
    verdicts = permits.judge(loss.cells, window, @covers[word])
    add_change(edit @changes, word, loss, :unpermitted, verdicts.unpermitted)
    add_change(edit @changes, word, loss, :uncertain, verdicts.uncertain)
    add_change(edit @changes, word, loss, :permitted, verdicts.permitted)
    if not loss.is_repeat {
      firsts.unpermitted |= verdicts.unpermitted
      firsts.uncertain |= verdicts.uncertain
      firsts.permitted |= verdicts.permitted
    }
  }

  firsts
}

// The row's words start at `offset` in each survey.
fn Row.categorise(edit self, case: Case, surveys: [List<Sighting>], offset: Size) {
  @changes.clear()
  for word in @first_word..@end_word {
    for at, survey in surveys { @history[at] = survey[offset + word - @first_word] }
    outline = history.outline(@history)
    verdicts = if outline.lost == 0 { Verdicts {} } else { @judge_losses(case, word) }
    for category, cells in categories.categorise(outline, verdicts) {
      @planes[category][word] = cells
    }
  }
}

// Adds each unbroken run of changed cells in the span. A run stops at the end of a word.
fn Row.add_runs(self, case: Case, span: Span, edit share: Share) {
  for change in @changes[@changes.partition_point(it => it.word < span.first_word())..] {
    if change.word > span.last_word() { break }
    window = case.window(change.kind.last_intact, change.kind.first_cleared)
    var rest = change.cells & span.mask(change.word)
    while rest != 0 {
      run = lowest_run(rest)
      rest &= ~run
      start = change.word * 64 + masks.first_set_bit(run)
      var permits = List<Size>()
      for cover in @covers[change.word] {
        if cover.touched(window) & run != 0 { permits.push(cover.permit) }
      }

      top_row = share.top_row
      share.linkers
        .get_or_insert_by(change.kind, () => Linker.for_stripe(top_row))
        .add(
          Span { row: span.row, start, end: start + run.count_ones() },
          (run & change.regrown).count_ones(),
          permits,
        )
    }
  }
}

// Adding the lowest set bit carries through its run, and so clears it.
fn lowest_run(bits: u64) -> u64 { bits & ~(bits +% (bits & (0 -% bits))) }

expect lowest_run(0b1101_1100) == 0b0001_1100
expect lowest_run(u64.max_value()) == u64.max_value()

fn Share.add_row(edit self, case: Case, row: Row, spans: [Span]) {
  for span in spans {
    for category, plane in row.planes { @tallies[category].add(tallies.tally_span(plane, span)) }
    row.add_runs(case, span, edit self)
  }
}

// The smallest band that has all the zones' cells in these rows.
fn band_around(layout: Layout, shares: [Share], rows: Rows) -> Band? {
  var first_word = Int.max_value(), end_word = 0
  for share in shares {
    for span in layout.zones[share.zone].in_rows(rows.first, rows.end) {
      first_word = min(first_word, span.first_word())
      end_word = max(end_word, span.last_word() + 1)
    }
  }

  if first_word < end_word { Band { rows, first_word, words: end_word - first_word } } else { none }
}

// There's a legend for each survey, and `read` fills a buffer from a position in one of the grids.
pub fn scan<E>(
  case: Case,
  layout: Layout,
  legends: [Legend],
  stripe: Rows,
  band_rows: Size,
  read: fn(Source, Size, edit [u8]) fails E,
) -> List<Share> {
  require band_rows > 0

  var shares = List<Share>(), nearby_permits = List<Size>()
  for zone, cells in layout.zones {
    if not cells.in_rows(stripe.first, stripe.end).is_empty() {
      shares.push(Share { zone, top_row: stripe.first })
    }
  }

  for permit, cells in layout.permits {
    if cells.reaches_rows(stripe.first, stripe.end) { nearby_permits.push(permit) }
  }

  words = sightings.words_for(case.grid.columns)
  var reader = bands.Reader.new(case.grid.columns, min(band_rows, stripe.size()))
  var surveys = List.filled(case.dates.size, List<Sighting>())
  var row = Row {
    covers: List.filled(words, List<Cover>()),
    planes: List.filled(category_count, List.filled(words, u64(0))),
    history: List.filled(surveys.size, Sighting {}),
  }

  for first in stripe.first..stripe.end by band_rows {
    rows = Rows { first, end: min(first + band_rows, stripe.end) }
    band = band_around(layout, shares, rows) else continue
    for survey, edit sighted in surveys {
      sighted.grow_to(band.size(), Sighting {})
      reader.sight(band, survey, legends[survey], read, edit sighted[..band.size()])
    }

    (row.first_word, row.end_word) = (band.first_word, band.first_word + band.words)
    for number in rows.first..rows.end {
      for edit covers in row.covers { covers.clear() }
      for permit in nearby_permits {
        layout.permits[permit].add_covers(permit, number, edit row.covers)
      }

      row.categorise(case, surveys, (number - rows.first) * band.words)
      for edit share in shares {
        share.add_row(case, row, layout.zones[share.zone].in_rows(number, number + 1))
      }
    }
  }

  shares
}
