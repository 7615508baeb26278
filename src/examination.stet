// Runs the scan: shares the stripes among the cores, and gathers what they find.
import cores
import ./bands
import ./evidence { Evidence }
import ./findings { Finding, Gatherer }
import ./layout { Extents }
import ./regions { Rows }
import ./stripes
import ./subjects { Subject, opens_with_zones }

// Returns a finding for each subject, in their order.
pub fn examine(loaded: Evidence, subjects: [Subject]) -> List<Finding> {
  proved require opens_with_zones(subjects, loaded.case)

  case = loaded.case
  legends = loaded.legends()
  extents = Extents.of(case)
  band_rows = bands.rows_for(case.grid.columns)
  gatherer = cores.fold(
    stripes.divide(Rows.around(extents.zones), band_rows, cores.count()),
    :in_order,
    Gatherer.new(subjects),
    stripe => stripes.scan(
      case,
      extents,
      legends,
      subjects,
      stripe,
      band_rows,
      (source, at, edit into) => { loaded.read(source, at, edit into) },
    ),
    (edit gatherer, take shares) => gatherer.add(shares),
  )

  loaded.check_unchanged()
  gatherer.finish()
}
