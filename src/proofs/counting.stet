// Why each of a zone's cells is counted once, in the category that its own bytes give it.
part of scanners

proof fn cell_is_categorised(
  case: Case,
  row: Int,
  column: Int,
  story: [Look],
  state: WordState,
  verdicts: Verdicts,
  repeats: u64,
  cell: Int,
) {
  spec own = rules.category_of(case, row, column, story)

  require 0 <= cell < 64, state.shows(cell, story, case.confirm_sightings, story.size)
  require has_bit(verdicts.permitted, cell) == (own is :permitted),
    has_bit(verdicts.uncertain, cell) == (own is :uncertain)
  require verdicts.unpermitted == state.confirmed_loss & ~(verdicts.uncertain | verdicts.permitted)

  claim every category in 0..category_count {
    has_bit(categories.categorise(state, verdicts, repeats)[category], cell)
      == (category == Int(own))
  }

  rules.one_category_fits(case, row, column, story)
  prove every category: Category {
    has_bit(categories.categorise(state, verdicts, repeats)[Int(category)], cell)
      == (category == own)
  }
}

// The tallies' words have the cell just where the rules put it.
spec fn Scanner.are_tallies_of(
  self,
  words: [u64; tally_count],
  case: Case,
  word: Int,
  cell: Int,
) -> Bool {
  every tally in 0..tally_count {
    has_bit(words[tally], cell) == is_tallied_at(case, @band, @history.seen, word, cell, tally)
  }
}

proof fn cell_is_tallied(
  scanner: Scanner,
  case: Case,
  area: Layout,
  word: Int,
  verdicts: Verdicts,
  cell: Int,
) {
  require scanner.is_judged(case, area), 0 <= word < scanner.history.any_loss.size, 0 <= cell < 64

  spec state = scanner.history.states[word]
  spec repeats = scanner.unpermitted_repeats[word]

  require is_in_a_zone(area.subjects, scanner.band, word, cell)
  require verdicts.permitted == scanner.permitted[word],
    verdicts.uncertain == scanner.uncertain[word]
  require verdicts.unpermitted == state.confirmed_loss & ~(verdicts.uncertain | verdicts.permitted)

  claim scanner.are_tallies_of(categories.categorise(state, verdicts, repeats), case, word, cell)

  (band, seen) = (scanner.band, scanner.history.seen)
  unfold category_at(case, band, seen, word, cell)
  prove every category in 0..category_count {
    has_bit(categories.categorise(state, verdicts, repeats)[category], cell)
      == (category == Int(category_at(case, band, seen, word, cell)))
  } by {
    cell_is_categorised(
      case,
      band.row_of(word),
      band.column_of(word, cell),
      story_of(seen, word, cell),
      state,
      verdicts,
      repeats,
      cell,
    )
  }
}

proof fn row_is_added(
  scanner: Scanner,
  case: Case,
  area: Layout,
  at: Int,
  next: Size,
  spans: [Span],
  bits: [Plane],
  start: Totals,
  before: Totals,
  totals: Totals,
) {
  spec band = scanner.band

  require 0 <= at < area.subjects.size, band.rows.first <= next < band.rows.end

  spec cells = area.subjects[at].cells

  require are_in_words(area.subjects, band.rows, band.first_word, band.first_word + band.words)
  require scanner.has_row(bits, next, band.words, case, area),
    scanner.has_added(start, before, cells, next, case)
  require every span in spans { span.row == next }
  require every column: Int {
    regions.spans_have(spans, next, column) == cells.has(next, column)
  }

  require every tally in 0..tally_count {
    every row: Int {
      every column: Int {
        totals.times(tally, row, column)
          == before.times(tally, row, column)
            + Int(regions.spans_have(spans, row, column) and is_set(bits[tally], column))
      }
    }
  }

  claim scanner.has_added(start, totals, cells, next + 1, case)

  prove every column: Int {
    every tally in 0..tally_count {
      if cells.has(next, column) {
        is_set(bits[tally], column) == is_tallied_at(
          case,
          band,
          scanner.history.seen,
          band.word_of(next, column),
          column % 64,
          tally,
        )
      }
    }
  }
}

// Each survey's bits are those of the band's own bytes.
spec fn were_read(
  seen: [Sighted],
  band: Band,
  columns: Int,
  files: Files,
  legends: [Legend],
) -> Bool {
  seen.size == legends.size and every survey, sighted in seen {
    band.shows(sighted, band.rows.end, columns, files, survey, legends[survey])
  }
}

proof fn cell_has_its_story(
  case: Case,
  band: Band,
  seen: [Sighted],
  legends: [Legend],
  files: Files,
  row: Int,
  column: Int,
) {
  spec word = band.word_of(row, column)

  require were_read(seen, band, case.grid.columns, files, legends), 0 <= column < case.grid.columns
  require band.rows.first <= row < band.rows.end,
    band.first_word <= column / 64 < band.first_word + band.words

  claim every tally in 0..tally_count {
    is_tallied_at(case, band, seen, word, column % 64, tally)
      == is_tallied_in(files, legends, case, row, column, tally)
  }

  prove story_of(seen, word, column % 64)
    == story_in(files, legends, row * case.grid.columns + column)
}

proof fn band_is_added_to_subject(
  scanner: Scanner,
  case: Case,
  area: Layout,
  legends: [Legend],
  files: Files,
  at: Int,
  before: Totals,
  totals: Totals,
) {
  spec band = scanner.band

  require 0 <= at < area.subjects.size, area.has_subjects_of(case), area.stripe.has_all(band.rows)

  spec subject = area.subjects[at].subject

  require are_in_words(area.subjects, band.rows, band.first_word, band.first_word + band.words)
  require were_read(scanner.history.seen, band, case.grid.columns, files, legends)
  require is_plain_count(before, subject, area.stripe.first, band.rows.first, case, legends, files)
  require scanner.has_added(before, totals, area.subjects[at].cells, band.rows.end, case)

  claim is_plain_count(totals, subject, area.stripe.first, band.rows.end, case, legends, files)

  prove every row in band.rows.first..band.rows.end {
    every column: Int {
      if area.subjects[at].cells.has(row, column) {
        every tally in 0..tally_count {
          is_tallied_at(
            case,
            band,
            scanner.history.seen,
            band.word_of(row, column),
            column % 64,
            tally,
          ) == is_tallied_in(files, legends, case, row, column, tally)
        }
      }
    }
  } by {
    cell_has_its_story(case, band, scanner.history.seen, legends, files, row, column)
  }
}

proof fn band_is_added(
  scanner: Scanner,
  case: Case,
  area: Layout,
  legends: [Legend],
  files: Files,
  before: [Totals],
  totals: [Totals],
) {
  spec band = scanner.band

  require area.has_subjects_of(case), area.stripe.has_all(band.rows)
  require are_in_words(area.subjects, band.rows, band.first_word, band.first_word + band.words)
  require were_read(scanner.history.seen, band, case.grid.columns, files, legends)
  require before.size == area.subjects.size, totals.size == area.subjects.size
  require are_plain_counts(before, area, band.rows.first, case, legends, files)
  require every at, subject in area.subjects {
    scanner.has_added(before[at], totals[at], subject.cells, band.rows.end, case)
  }

  claim are_plain_counts(totals, area, band.rows.end, case, legends, files)

  prove every at, it in area.subjects {
    is_plain_count(totals[at], it.subject, area.stripe.first, band.rows.end, case, legends, files)
  } by {
    band_is_added_to_subject(scanner, case, area, legends, files, at, before[at], totals[at])
  }
}

pub proof fn empty_rows_add_nothing(
  case: Case,
  area: Layout,
  legends: [Legend],
  files: Files,
  rows: Rows,
  totals: [Totals],
) {
  require area.has_subjects_of(case), area.stripe.has_all(rows)
  require are_in_words(area.subjects, rows, 0, 0),
    are_plain_counts(totals, area, rows.first, case, legends, files)
  claim are_plain_counts(totals, area, rows.end, case, legends, files)

  unfold are_plain_counts(totals, area, rows.first, case, legends, files)
  unfold are_plain_counts(totals, area, rows.end, case, legends, files)
}
