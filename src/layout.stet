// A case's zones and permits, laid out on a stripe of its grid.
import ./bands { Band }
import ./cases { Case, Permit, Zone }
import ./grid { Grid }
import ./permits { Cover, Period }
import ./regions { Region, Rows, Span, spans_have }

// The rows of each zone and each permit, so that a stripe can pass over those that are elsewhere.
pub data Extents { zones: List<Rows>, permits: List<Rows> }

spec fn holds_zone(rows: Rows, zone: Zone, grid: Grid) -> Bool {
  every row in 0..grid.rows {
    every column in 0..grid.columns {
      if zone.has(grid, row, column) { rows.first <= row < rows.end }
    }
  }
}

spec fn holds_permit(rows: Rows, permit: Permit, grid: Grid) -> Bool {
  every row in 0..grid.rows {
    every column in 0..grid.columns {
      if permit.touches(grid, row, column) { rows.first <= row < rows.end }
    }
  }
}

pub spec fn Extents.are_of(self, case: Case) -> Bool {
  @zones.size == case.zones.size
    and @permits.size == case.permits.size
    and (every at, rows in @zones { holds_zone(rows, case.zones[at], case.grid) })
    and every at, rows in @permits { holds_permit(rows, case.permits[at], case.grid) }
}

fn rows_of(zone: Zone, grid: Grid) -> Rows {
  claim holds_zone(result, zone, grid)

  Rows.around(zone.parts.map(part => part.rows(grid)))
}

pub fn Extents.of(case: Case) -> Extents {
  claim result.are_of(case)

  Extents {
    zones: case.zones.map(zone => rows_of(zone, case.grid)),
    permits: case.permits.map(permit => permit.area.rows(case.grid)),
  }
}

// `zone` and `permit` are positions in the case's lists.
pub data ZoneCells { zone: Size, cells: Region }
pub data PermitCells { permit: Size, period: Period, centres: Region, cut: Region }

// Both lists are in the case's order.
pub data Layout { zones: List<ZoneCells>, permits: List<PermitCells> }

spec fn are_cells_of(cells: Region, zone: Zone, grid: Grid, stripe: Rows) -> Bool {
  every row: Int {
    every column: Int {
      cells.has(row, column) == (stripe.first <= row < stripe.end and zone.has(grid, row, column))
    }
  }
}

pub spec fn PermitCells.touches(self, row: Int, column: Int) -> Bool {
  @centres.has(row, column) or @cut.has(row, column)
}

pub spec fn PermitCells.fills(self, row: Int, column: Int) -> Bool {
  @centres.has(row, column) and not @cut.has(row, column)
}

spec fn PermitCells.are_of(self, case: Case, stripe: Rows) -> Bool {
  @permit < case.permits.size
    and @period == case.permits[@permit].period
    and every row in stripe.first..stripe.end {
      every column: Int {
        @touches(row, column) == case.permits[@permit].touches(case.grid, row, column)
          and @fills(row, column) == case.permits[@permit].fills(case.grid, row, column)
      }
    }
}

// Each of the first `count` zones that has a cell in the stripe is listed once, with just its
// cells.
pub spec fn are_zones_of(zones: [ZoneCells], case: Case, count: Int, stripe: Rows) -> Bool {
  count <= case.zones.size
    and (every it in zones {
      it.zone < count and are_cells_of(it.cells, case.zones[it.zone], case.grid, stripe)
    })
    and (every later in 0..zones.size {
      every earlier in 0..later { zones[earlier].zone < zones[later].zone }
    })
    and every zone in 0..count {
      (any it in zones { it.zone == zone }) or every row in stripe.first..stripe.end {
        every column in 0..case.grid.columns { not case.zones[zone].has(case.grid, row, column) }
      }
    }
}

// The same, of permits.
pub spec fn are_permits_of(permits: [PermitCells], case: Case, count: Int, stripe: Rows) -> Bool {
  count <= case.permits.size
    and (every it in permits { it.permit < count and it.are_of(case, stripe) })
    and (every later in 0..permits.size {
      every earlier in 0..later { permits[earlier].permit < permits[later].permit }
    })
    and every permit in 0..count {
      (any it in permits { it.permit == permit }) or every row in stripe.first..stripe.end {
        every column in 0..case.grid.columns {
          not case.permits[permit].touches(case.grid, row, column)
        }
      }
    }
}

fn cells_of(zone: Zone, grid: Grid, stripe: Rows) -> Region {
  claim are_cells_of(result, zone, grid, stripe)

  if zone.parts is [only] { return only.centre_cells(grid, stripe) }
  var spans = List<Span>()
  for at, part in zone.parts {
    invariant every row: Int {
      every column: Int {
        spans_have(spans, row, column)
          == (stripe.first <= row < stripe.end
            and 0 <= column < grid.columns
            and any done in 0..at { zone.parts[done].has_centre(grid, row, column) })
      }
    }

    spans.extend(part.centre_cells(grid, stripe).spans)
  }

  Region.of(spans)
}

pub fn Layout.of(case: Case, extents: Extents, stripe: Rows) -> Layout {
  require stripe.end <= case.grid.rows
  proved require extents.are_of(case)
  claim are_zones_of(result.zones, case, case.zones.size, stripe)
  claim result.zones.is_empty() or are_permits_of(result.permits, case, case.permits.size, stripe)

  var zones = List<ZoneCells>(), permits = List<PermitCells>()
  for at, zone in case.zones {
    invariant are_zones_of(zones, case, at, stripe)

    if not extents.zones[at].overlaps(stripe) { continue }
    zones.push(ZoneCells { zone: at, cells: cells_of(zone, case.grid, stripe) })
  }

  for at, permit in case.permits {
    invariant zones.is_empty() or are_permits_of(permits, case, at, stripe)

    if zones.is_empty() or not extents.permits[at].overlaps(stripe) { continue }
    permits.push(PermitCells {
      permit: at,
      period: permit.period,
      centres: permit.area.centre_cells(case.grid, stripe),
      cut: permit.area.cut_cells(case.grid, stripe),
    })
  }

  Layout { zones, permits }
}

pub spec fn are_in_words(zones: [ZoneCells], rows: Rows, first_word: Int, end_word: Int) -> Bool {
  every zone in zones {
    every row in rows.first..rows.end {
      every column: Int {
        if zone.cells.has(row, column) { first_word <= column / 64 < end_word }
      }
    }
  }
}

// The smallest band that has all the zones' cells in these rows.
pub fn Layout.band(self, rows: Rows) -> Band? {
  claim if result is some(band) {
    band.rows == rows and are_in_words(@zones, rows, band.first_word, band.first_word + band.words)
  } else {
    are_in_words(@zones, rows, 0, 0)
  }

  var first_word = Int.max_value(), end_word = 0
  for done, zone in @zones {
    invariant are_in_words(@zones[..done], rows, first_word, end_word)

    spans = zone.cells.in_rows(rows)
    for at, span in spans {
      invariant are_in_words(@zones[..done], rows, first_word, end_word)
      invariant every earlier in spans[..at] {
        first_word <= earlier.start / 64 and earlier.end <= 64 * end_word
      }

      first_word = min(first_word, span.first_word())
      end_word = max(end_word, span.last_word() + 1)
    }
  }

  if first_word < end_word { Band { rows, first_word, words: end_word - first_word } } else { none }
}

// Visits the band's words that the permit reaches, with its cells there and whether they're cut.
pub inline fn PermitCells.each_word(self, band: Band, visit: fn(Size, u64, Bool)) {
  band.each_word(@centres.in_rows(band.rows), (word, cells) => visit(word, cells, false))
  band.each_word(@cut.in_rows(band.rows), (word, cells) => visit(word, cells, true))
}

// Adds this permit to the covers of each word in which it reaches a lost cell.
pub fn PermitCells.add_covers(self, band: Band, lost: [u64], edit covers: [List<Cover>]) {
  @each_word(band, (word, cells, is_cut) => {
    if cells & lost[word] == 0 { return }
    edit here = covers[word]
    if here.last()?.permit != @permit {
      here.push(Cover { permit: @permit, period: @period, whole: 0, partial: 0 })
    }

    edit cover = here[here.size - 1]
    if is_cut { cover.partial |= cells } else { cover.whole |= cells }
    cover.whole &= ~cover.partial
  })
}
