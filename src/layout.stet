// A case's zones and permits, laid out on its grid.
import parallel
import ./bands { Band }
import ./cases { Case }
import ./permits { Cover, Period }
import ./regions { Region }

pub data PermitCells { period: Period, centres: Region, cut: Region }

// Both lists are in the case's order.
pub data Layout { zones: List<Region>, permits: List<PermitCells> }

pub fn Layout.of(case: Case) -> Layout {
  Layout {
    zones: parallel.map(case.zones, zone => {
      Region.of(zone.parts.flat_map(part => part.centre_cells(case.grid).spans))
    }),
    permits: parallel.map(case.permits, permit => PermitCells {
      period: permit.period,
      centres: permit.area.centre_cells(case.grid),
      cut: permit.area.cut_cells(case.grid),
    }),
  }
}

pub fn PermitCells.reaches_rows(self, first: Int, end: Int) -> Bool {
  not @centres.in_rows(first, end).is_empty() or not @cut.in_rows(first, end).is_empty()
}

// Adds this permit to the covers of each word of the band that it reaches.
pub fn PermitCells.add_covers(self, permit: Size, band: Band, edit covers: [List<Cover>]) {
  for (region, is_cut) in [
    (@centres.in_rows(band.rows.first, band.rows.end), false),
    (@cut.in_rows(band.rows.first, band.rows.end), true),
  ] {
    for span in region {
      for word in max(span.first_word(), band.first_word)..min(
        span.last_word() + 1,
        band.end_word(),
      ) {
        edit here = covers[band.word_at(span.row, word)]
        if here.last()?.permit != permit {
          here.push(Cover { permit, period: @period, whole: 0, partial: 0 })
        }

        edit cover = here[here.size - 1]
        if is_cut { cover.partial |= span.mask(word) } else { cover.whole |= span.mask(word) }
        cover.whole &= ~cover.partial
      }
    }
  }
}
