// A case's zones and permits, laid out on its grid.
import parallel
import ./bands { Band }
import ./cases { Case }
import ./permits { Cover, Period }
import ./regions { Region, Rows }

pub data PermitCells { period: Period, centres: Region, cut: Region }

// Both lists are in the case's order.
pub data Layout { zones: List<Region>, permits: List<PermitCells> }

pub fn Layout.of(case: Case) -> Layout {
  Layout {
    zones: parallel.map(case.zones, zone => {
      Region.of(zone.parts.flat_map(part => part.centre_cells(case.grid).spans))
    }),
    permits: parallel.map(case.permits, permit => PermitCells {
      period: permit.period,
      centres: permit.area.centre_cells(case.grid),
      cut: permit.area.cut_cells(case.grid),
    }),
  }
}

pub fn PermitCells.reaches_rows(self, first: Int, end: Int) -> Bool {
  not @centres.in_rows(first, end).is_empty() or not @cut.in_rows(first, end).is_empty()
}

// Visits the band's words that the permit reaches, with its cells there and whether they're cut.
pub inline fn PermitCells.each_word(self, band: Band, visit: fn(Size, u64, Bool)) {
  Rows { first, end } = band.rows
  band.each_word(@centres.in_rows(first, end), (word, cells) => visit(word, cells, false))
  band.each_word(@cut.in_rows(first, end), (word, cells) => visit(word, cells, true))
}

// Adds this permit to the covers of each word in which it reaches a lost cell.
pub fn PermitCells.add_covers(
  self,
  permit: Size,
  band: Band,
  lost: [u64],
  edit covers: [List<Cover>],
) {
  @each_word(band, (word, cells, is_cut) => {
    if cells & lost[word] == 0 { return }
    edit here = covers[word]
    if here.last()?.permit != permit {
      here.push(Cover { permit, period: @period, whole: 0, partial: 0 })
    }

    edit cover = here[here.size - 1]
    if is_cut { cover.partial |= cells } else { cover.whole |= cells }
    cover.whole &= ~cover.partial
  })
}
