// Runs the scan: shares the stripes among the cores, and gathers what they find.
import cores
import ./bands
import ./evidence { Evidence }
import ./findings { Findings, Gatherer }
import ./layout { Extents }
import ./regions { Rows }
import ./scanners { Detail }
import ./stripes

// All the zones together are only counted `with_together`, since that takes a little longer.
pub fn examine(loaded: Evidence, detail: Detail, with_together: Bool = false) -> Findings {
  case = loaded.case
  legends = loaded.legends()
  extents = Extents.of(case)
  band_rows = bands.rows_for(case.grid.columns)
  gatherer = cores.fold(
    stripes.divide(Rows.around(extents.zones), band_rows, cores.count()),
    :in_order,
    Gatherer.new(case.zones.size, with_together),
    stripe => stripes.scan(
      case,
      extents,
      legends,
      detail,
      with_together,
      stripe,
      band_rows,
      (source, at, edit into) => { loaded.read(source, at, edit into) },
    ),
    (edit gatherer, take shares) => gatherer.add(shares),
  )

  loaded.check_unchanged()
  gatherer.finish(detail)
}
