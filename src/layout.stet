// A case's zones and permits, laid out on a stripe of its grid.
import ./bands { Band }
import ./cases { Case, Zone }
import ./grid { Grid }
import ./permits { Cover, Period }
import ./regions { Region, Rows }

// The rows of each zone and each permit, so that a stripe can pass over those that are elsewhere.
pub data Extents { zones: List<Rows>, permits: List<Rows> }

pub fn Extents.of(case: Case) -> Extents {
  Extents {
    zones: case.zones.map(zone => Rows.around(zone.parts.map(part => part.rows(case.grid)))),
    permits: case.permits.map(permit => permit.area.rows(case.grid)),
  }
}

// `zone` and `permit` are positions in the case's lists.
pub data ZoneCells { zone: Size, cells: Region }
pub data PermitCells { permit: Size, period: Period, centres: Region, cut: Region }

// Both lists are in the case's order.
pub data Layout { zones: List<ZoneCells>, permits: List<PermitCells> }

fn cells_of(zone: Zone, grid: Grid, stripe: Rows) -> Region {
  if zone.parts is [only] { return only.centre_cells(grid, stripe) }
  Region.of(zone.parts.flat_map(part => part.centre_cells(grid, stripe).spans))
}

pub fn Layout.of(case: Case, extents: Extents, stripe: Rows) -> Layout {
  var zones = List<ZoneCells>(), permits = List<PermitCells>()
  for at, zone in case.zones {
    if not extents.zones[at].overlaps(stripe) { continue }
    zones.push(ZoneCells { zone: at, cells: cells_of(zone, case.grid, stripe) })
  }

  for at, permit in case.permits {
    if zones.is_empty() or not extents.permits[at].overlaps(stripe) { continue }
    permits.push(PermitCells {
      permit: at,
      period: permit.period,
      centres: permit.area.centre_cells(case.grid, stripe),
      cut: permit.area.cut_cells(case.grid, stripe),
    })
  }

  Layout { zones, permits }
}

// The smallest band that has all the zones' cells in these rows.
pub fn Layout.band(self, rows: Rows) -> Band? {
  var first_word = Int.max_value(), end_word = 0
  for zone in @zones {
    for span in zone.cells.in_rows(rows) {
      first_word = min(first_word, span.first_word())
      end_word = max(end_word, span.last_word() + 1)
    }
  }

  if first_word < end_word { Band { rows, first_word, words: end_word - first_word } } else { none }
}

// Visits the band's words that the permit reaches, with its cells there and whether they're cut.
pub inline fn PermitCells.each_word(self, band: Band, visit: fn(Size, u64, Bool)) {
  band.each_word(@centres.in_rows(band.rows), (word, cells) => visit(word, cells, false))
  band.each_word(@cut.in_rows(band.rows), (word, cells) => visit(word, cells, true))
}

// Adds this permit to the covers of each word in which it reaches a lost cell.
pub fn PermitCells.add_covers(self, band: Band, lost: [u64], edit covers: [List<Cover>]) {
  @each_word(band, (word, cells, is_cut) => {
    if cells & lost[word] == 0 { return }
    edit here = covers[word]
    if here.last()?.permit != @permit {
      here.push(Cover { permit: @permit, period: @period, whole: 0, partial: 0 })
    }

    edit cover = here[here.size - 1]
    if is_cut { cover.partial |= cells } else { cover.whole |= cells }
    cover.whole &= ~cover.partial
  })
}
