// A case's zones and permits, laid out on a stripe of its grid.
import ./bands { Band, Piece, cells_in }
import ./cases { Case, Permit, Zone }
import ./grid { Grid }
import ./permits { Cover, Period, is_covered_on, is_touched_on }
import ./regions { Region, Rows, Span, spans_have }
import ./subjects { Subject, opens_with_zones }

part proofs/layout

// The rows of each zone and each permit, so that a stripe can pass over those that are elsewhere.
pub data Extents { zones: List<Rows>, permits: List<Rows> }

spec fn holds_zone(rows: Rows, zone: Zone, grid: Grid) -> Bool {
  every row in 0..grid.rows {
    every column in 0..grid.columns {
      if zone.has(grid, row, column) { rows.first <= row < rows.end }
    }
  }
}

spec fn holds_permit(rows: Rows, permit: Permit, grid: Grid) -> Bool {
  every row in 0..grid.rows {
    every column in 0..grid.columns {
      if permit.touches(grid, row, column) { rows.first <= row < rows.end }
    }
  }
}

pub spec fn Extents.are_of(self, case: Case) -> Bool {
  @zones.size == case.zones.size
    and @permits.size == case.permits.size
    and (every at, rows in @zones { holds_zone(rows, case.zones[at], case.grid) })
    and every at, rows in @permits { holds_permit(rows, case.permits[at], case.grid) }
}

fn rows_of(zone: Zone, grid: Grid) -> Rows {
  claim holds_zone(result, zone, grid)

  Rows.around(zone.parts.map(part => part.rows(grid)))
}

pub fn Extents.of(case: Case) -> Extents {
  claim result.are_of(case)

  Extents {
    zones: case.zones.map(zone => rows_of(zone, case.grid)),
    permits: case.permits.map(permit => permit.area.rows(case.grid)),
  }
}

// `position` is the subject's place in the run's list, and `permit` is a place in the case's.
pub data SubjectCells { position: Size, subject: Subject, cells: Region }
pub data PermitCells { permit: Size, period: Period, centres: Region, cut: Region }

// Both lists are in the order of those places.
pub data Layout { stripe: Rows, subjects: List<SubjectCells>, permits: List<PermitCells> }

spec fn SubjectCells.are_of(self, case: Case, stripe: Rows) -> Bool {
  every row: Int {
    every column: Int {
      @cells.has(row, column)
        == (stripe.first <= row < stripe.end and @subject.has(case, row, column))
    }
  }
}

pub spec fn PermitCells.touches(self, row: Int, column: Int) -> Bool {
  @centres.has(row, column) or @cut.has(row, column)
}

pub spec fn PermitCells.fills(self, row: Int, column: Int) -> Bool {
  @centres.has(row, column) and not @cut.has(row, column)
}

spec fn PermitCells.are_of(self, case: Case, stripe: Rows) -> Bool {
  @permit < case.permits.size
    and @period == case.permits[@permit].period
    and every row in stripe.first..stripe.end {
      every column: Int {
        @touches(row, column) == case.permits[@permit].touches(case.grid, row, column)
          and @fills(row, column) == case.permits[@permit].fills(case.grid, row, column)
      }
    }
}

// Each of the first `count` subjects that has a cell in the stripe is listed once, with just its
// cells.
spec fn are_subjects_of(
  laid: [SubjectCells],
  case: Case,
  subjects: [Subject],
  count: Int,
  stripe: Rows,
) -> Bool {
  count <= subjects.size
    and (every it in laid {
      it.position < count and it.subject == subjects[it.position] and it.are_of(case, stripe)
    })
    and (every later in 0..laid.size {
      every earlier in 0..later { laid[earlier].position < laid[later].position }
    })
    and every at in 0..count {
      (any it in laid { it.position == at }) or every row in stripe.first..stripe.end {
        every column in 0..case.grid.columns { not subjects[at].has(case, row, column) }
      }
    }
}

// The same, of permits.
spec fn are_permits_of(permits: [PermitCells], case: Case, count: Int, stripe: Rows) -> Bool {
  count <= case.permits.size
    and (every it in permits { it.permit < count and it.are_of(case, stripe) })
    and (every later in 0..permits.size {
      every earlier in 0..later { permits[earlier].permit < permits[later].permit }
    })
    and every permit in 0..count {
      (any it in permits { it.permit == permit }) or every row in stripe.first..stripe.end {
        every column in 0..case.grid.columns {
          not case.permits[permit].touches(case.grid, row, column)
        }
      }
    }
}

pub spec fn Layout.has_subjects_of(self, case: Case) -> Bool {
  every it in @subjects { it.are_of(case, @stripe) }
}

pub spec fn Layout.has_permits_of(self, case: Case) -> Bool {
  opaque
  are_permits_of(@permits, case, case.permits.size, @stripe)
}

fn cells_of(zone: Zone, grid: Grid, stripe: Rows) -> Region {
  claim every row: Int {
    every column: Int {
      result.has(row, column) == (stripe.first <= row < stripe.end and zone.has(grid, row, column))
    }
  }

  if zone.parts is [only] { return only.centre_cells(grid, stripe) }
  var spans = List<Span>()
  for at, part in zone.parts {
    invariant every row: Int {
      every column: Int {
        spans_have(spans, row, column)
          == (stripe.first <= row < stripe.end
            and 0 <= column < grid.columns
            and any done in 0..at { zone.parts[done].has_centre(grid, row, column) })
      }
    }

    spans.extend(part.centre_cells(grid, stripe).spans)
  }

  Region.of(spans)
}

// A cell that several zones share is in the result once.
fn cells_in_any(laid: [SubjectCells]) -> Region {
  claim every row: Int {
    every column: Int {
      result.has(row, column) == any it in laid { it.cells.has(row, column) }
    }
  }

  var spans = List<Span>()
  for at, it in laid {
    invariant every row: Int {
      every column: Int {
        spans_have(spans, row, column) == any done in 0..at { laid[done].cells.has(row, column) }
      }
    }

    spans.extend(it.cells.spans)
  }

  Region.of(spans)
}

pub fn Layout.of(case: Case, extents: Extents, subjects: [Subject], stripe: Rows) -> Layout {
  require stripe.end <= case.grid.rows
  proved require extents.are_of(case) and opens_with_zones(subjects, case)
  claim result.stripe == stripe
    and are_subjects_of(result.subjects, case, subjects, subjects.size, stripe)
  claim result.subjects.is_empty() or result.has_permits_of(case)

  var laid = List<SubjectCells>(), permits = List<PermitCells>()
  for position, subject in subjects {
    invariant are_subjects_of(laid, case, subjects, position, stripe)

    cells = match subject {
      :zone(at, _) => {
        if not extents.zones[at].overlaps(stripe) { continue }
        cells_of(case.zones[at], case.grid, stripe)
      }
      :together => {
        if laid.is_empty() { continue }
        cells_in_any(laid)
      }
    }

    laid.push(SubjectCells { position, subject, cells })
  }

  for at, permit in case.permits {
    invariant laid.is_empty() or are_permits_of(permits, case, at, stripe)

    if laid.is_empty() or not extents.permits[at].overlaps(stripe) { continue }
    permits.push(PermitCells {
      permit: at,
      period: permit.period,
      centres: permit.area.centre_cells(case.grid, stripe),
      cut: permit.area.cut_cells(case.grid, stripe),
    })
  }

  Layout { stripe, subjects: laid, permits }
}

pub spec fn are_in_words(
  subjects: [SubjectCells],
  rows: Rows,
  first_word: Int,
  end_word: Int,
) -> Bool {
  every subject in subjects {
    every row in rows.first..rows.end {
      every column: Int {
        if subject.cells.has(row, column) { first_word <= column / 64 < end_word }
      }
    }
  }
}

// The smallest band that has all the subjects' cells in these rows.
pub fn Layout.band(self, rows: Rows) -> Band? {
  claim if result is some(band) {
    band.rows == rows
      and are_in_words(@subjects, rows, band.first_word, band.first_word + band.words)
  } else {
    are_in_words(@subjects, rows, 0, 0)
  }

  var first_word = Int.max_value(), end_word = 0
  for done, subject in @subjects {
    invariant are_in_words(@subjects[..done], rows, first_word, end_word)

    spans = subject.cells.in_rows(rows)
    for at, span in spans {
      invariant every earlier in spans[..at] {
        first_word <= earlier.start / 64 and earlier.end <= 64 * end_word
      }

      first_word = min(first_word, span.first_word())
      end_word = max(end_word, span.last_word() + 1)
    }
  }

  if first_word < end_word { Band { rows, first_word, words: end_word - first_word } } else { none }
}

// `covers` is `before`, and then one for this permit if it has any of these cells.
spec fn PermitCells.is_added(
  self,
  before: [Cover],
  covers: [Cover],
  centres: u64,
  cut: u64,
) -> Bool {
  if centres | cut == 0 { return covers == before }
  covers
    == before + [Cover { permit: @permit, period: @period, whole: centres & ~cut, partial: cut }]
}

spec fn PermitCells.are_added(
  self,
  before: [List<Cover>],
  covers: [List<Cover>],
  any_loss: [u64],
  centres: [Piece],
  cut: [Piece],
) -> Bool {
  before.size == covers.size and any_loss.size <= covers.size and every word in 0..any_loss.size {
    @is_added(
      before[word],
      covers[word],
      cells_in(centres, word) & any_loss[word],
      cells_in(cut, word) & any_loss[word],
    )
  }
}

inline fn PermitCells.add_cover(self, centres: u64, cut: u64, edit covers: List<Cover>) {
  claim every before: List<Cover> {
    every had: (u64, u64) {
      if @is_added(before, old covers, had.0, had.1) and before.last()?.permit != @permit {
        @is_added(before, covers, had.0 | centres, had.1 | cut)
      }
    }
  }

  if centres | cut == 0 { return }
  if covers.last()?.permit != @permit {
    covers.push(Cover { permit: @permit, period: @period, whole: 0, partial: 0 })
  }

  edit cover = covers[covers.size - 1]
  cover.partial |= cut
  cover.whole = (cover.whole | centres) & ~cover.partial
}

// On every day, the covers say of this cell of their word what the permits do of that of the grid.
spec fn stand_for(
  covers: [Cover],
  cell: Int,
  permits: [PermitCells],
  row: Int,
  column: Int,
) -> Bool {
  opaque
  every day: Int {
    is_touched_on(covers, cell, day)
        == (any it in permits { it.period.has(day) and it.touches(row, column) })
      and is_covered_on(covers, cell, day)
        == any it in permits { it.period.has(day) and it.fills(row, column) }
  }
}

spec fn all_stand_for(
  covers: [List<Cover>],
  permits: [PermitCells],
  band: Band,
  any_loss: [u64],
) -> Bool {
  any_loss.size <= covers.size and every word in 0..any_loss.size {
    every cell in 0..64 {
      if has_bit(any_loss[word], cell) {
        stand_for(covers[word], cell, permits, band.row_of(word), band.column_of(word, cell))
      }
    }
  }
}

spec fn are_before(covers: [List<Cover>], words: Int, permit: Int) -> Bool {
  words <= covers.size and every word in 0..words {
    every cover in covers[word] { cover.permit < permit }
  }
}

// Adds this permit to the covers of each word in which it reaches a lost cell.
fn PermitCells.add_covers(
  self,
  band: Band,
  any_loss: [u64],
  edit covers: [List<Cover>],
  earlier: ProofOnly<List<PermitCells>>,
) {
  proved require any_loss.size == band.rows.size() * band.words
  proved require are_before(covers, any_loss.size, @permit)
    and all_stand_for(covers, earlier, band, any_loss)
  claim are_before(covers, any_loss.size, @permit + 1)
    and all_stand_for(covers, earlier + [self], band, any_loss)

  (centres, cut) = (band.pieces(@centres), band.pieces(@cut))
  for at, piece in centres {
    invariant @are_added(old covers, covers, any_loss, centres[..at], [])

    spec word = piece.word
    spec had = (cells_in(centres[..at], word) & any_loss[word], u64(0))
    prove @is_added((old covers)[word], covers[word], had.0, had.1)
    @add_cover(piece.cells & any_loss[piece.word], 0, edit covers[piece.word])
    prove cells_in(centres[..at + 1], word) & any_loss[word]
      == had.0 | (piece.cells & any_loss[word])
    prove @is_added((old covers)[word], covers[word], had.0 | (piece.cells & any_loss[word]), 0)
  }

  for at, piece in cut {
    invariant @are_added(old covers, covers, any_loss, centres, cut[..at])

    spec word = piece.word
    spec had =
      (cells_in(centres, word) & any_loss[word], cells_in(cut[..at], word) & any_loss[word])
    @add_cover(0, piece.cells & any_loss[piece.word], edit covers[piece.word])
    prove cells_in(cut[..at + 1], word) & any_loss[word] == had.1 | (piece.cells & any_loss[word])
    prove @is_added((old covers)[word], covers[word], had.0, had.1 | (piece.cells & any_loss[word]))
  }

  prove every word in 0..any_loss.size {
    every cell in 0..64 {
      if has_bit(any_loss[word], cell) {
        stand_for(
          covers[word],
          cell,
          earlier + [self],
          band.row_of(word),
          band.column_of(word, cell),
        )
      }
    }
  } by {
    one_more_permit(
      self,
      earlier,
      (old covers)[word],
      covers[word],
      cells_in(centres, word) & any_loss[word],
      cells_in(cut, word) & any_loss[word],
      cell,
      band.row_of(word),
      band.column_of(word, cell),
    )
  }
}

// On every day, the covers say of this cell of their word what the case's permits do.
pub spec fn speak_for(covers: [Cover], cell: Int, case: Case, row: Int, column: Int) -> Bool {
  opaque
  every day: Int {
    is_touched_on(covers, cell, day) == case.is_touched_on(row, column, day)
      and is_covered_on(covers, cell, day) == case.is_covered_on(row, column, day)
  }
}

pub spec fn are_covers_of(covers: [List<Cover>], case: Case, band: Band, any_loss: [u64]) -> Bool {
  any_loss.size <= covers.size and every word in 0..any_loss.size {
    every cell in 0..64 {
      if has_bit(any_loss[word], cell) {
        speak_for(covers[word], cell, case, band.row_of(word), band.column_of(word, cell))
      }
    }
  }
}

// Lists, for each word of the band, the permits that reach its lost cells.
pub fn Layout.find_covers(
  self,
  case: ProofOnly<Case>,
  band: Band,
  any_loss: [u64],
  edit covers: List<List<Cover>>,
) {
  proved require @has_permits_of(case) and @stripe.has_all(band.rows)
  proved require any_loss.size == band.rows.size() * band.words

  // No permit is left out of a lost cell's covers, and none is added.
  claim are_covers_of(covers, case, band, any_loss)

  for edit here in covers { here.clear() }
  covers.grow_to(any_loss.size, [])
  for at, permit in @permits {
    permit.add_covers(band, any_loss, edit covers, proof_only(@permits[..at]))
  }

  prove every word in 0..any_loss.size {
    every cell in 0..64 {
      if has_bit(any_loss[word], cell) {
        speak_for(covers[word], cell, case, band.row_of(word), band.column_of(word, cell))
      }
    }
  } by {
    permits_are_the_cases(
      @permits,
      case,
      @stripe,
      covers[word],
      cell,
      band.row_of(word),
      band.column_of(word, cell),
    )
  }
}
