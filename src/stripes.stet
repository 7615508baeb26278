// Scans a stripe of the grid's rows through all the surveys, a band at a time. Stripes don't depend
// on each other, so several can be scanned at once, and each has only one band in memory.
import ./bands { Files, Source, reads_match }
import ./cases { Case }
import ./layout { Extents, Layout, SubjectCells }
import ./linker { Linkers }
import ./recounts { Recount }
import ./regions { Rows }
import ./rules { is_plain_count }
import ./scanners { Scanner, are_plain_counts, empty_rows_add_nothing }
import ./sightings { Legend }
import ./subjects { Subject, opens_with_zones }
import ./totals { Totals }

spec fn times_in(stripes: [Rows], row: Int) -> Int {
  stripes.count(stripe => stripe.first <= row < stripe.end)
}

// Stripes get shorter toward the end, so that the cores finish together.
pub fn divide(rows: Rows, band_rows: Size, cores: Size) -> List<Rows> {
  require band_rows > 0, cores > 0

  // Each row is in one stripe, and no other row is in any.
  claim every row: Int { times_in(result, row) == Int(rows.first <= row < rows.end) }

  var stripes = List<Rows>(), first = rows.first
  while first < rows.end {
    invariant rows.first <= first <= rows.end
    invariant every row: Int { times_in(stripes, row) == Int(rows.first <= row < first) }

    height = max(min(rows.end - first, rows.size() / 2) / (4 * cores), 1).round_up(band_rows)
    end = min(first + height, rows.end)
    stripes.push(Rows { first, end })
    first = end
  }

  stripes
}

// What one stripe holds of one subject.
pub data Share {
  position: Size,  // The subject's place in the run's list.
  cells: Size,
  totals: Totals,
  recount: Recount,  // Only kept if there are to be no patches.
  linkers: Linkers,
}

// There's a legend for each survey, and `read` fills a buffer from a position in one of the grids.
pub fn scan<E>(
  case: Case,
  extents: Extents,
  legends: [Legend],
  subjects: [Subject],
  stripe: Rows,
  band_rows: Size,
  read: fn(Source, Size, edit [u8]) fails E,
) -> List<Share> {
  require band_rows > 0, legends.size == case.dates.size
  proved require extents.are_of(case) and opens_with_zones(subjects, case)

  // Whatever the files hold, and with either detail, each share's totals are the plain count.
  claim every files: Files {
    if succeeds and reads_match(files) {
      every share in result {
        share.position < subjects.size
          and is_plain_count(
            share.totals,
            subjects[share.position],
            stripe.first,
            stripe.end,
            case,
            legends,
            files,
          )
      }
    }
  }

  // A subject that has a cell in the stripe has a share, and only one.
  claim if succeeds {
    every later in 0..result.size {
      every earlier in 0..later { result[earlier].position < result[later].position }
    }
  }

  claim if succeeds {
    every at in 0..subjects.size {
      (any share in result { share.position == at }) or every row in stripe.first..stripe.end {
        every column in 0..case.grid.columns { not subjects[at].has(case, row, column) }
      }
    }
  }

  layout = Layout.of(case, extents, subjects, stripe)
  if layout.subjects.is_empty() { return [] }
  var totals = List.filled(layout.subjects.size, Totals.new())
  var recounts = List.filled(layout.subjects.size, Recount {})
  var linkers = List.filled_by(layout.subjects.size, _ => Linkers.new(stripe.first))
  var scanner = Scanner.new(case.grid.columns, min(band_rows, stripe.size()))
  var first = stripe.first

  while first < stripe.end {
    invariant stripe.first <= first <= stripe.end
    invariant every files: Files {
      if reads_match(files) {
        are_plain_counts(totals, layout, first, case, legends, files)
      }
    }

    rows = Rows { first, end: min(first + band_rows, stripe.end) }
    if layout.band(rows) is some(band) {
      scanner.scan(case, layout, legends, band, read, edit totals, edit recounts, edit linkers)
    } else {
      prove every files: Files {
        if reads_match(files) {
          are_plain_counts(totals, layout, rows.end, case, legends, files)
        }
      } by {
        empty_rows_add_nothing(case, layout, legends, files, rows, totals)
      }
    }

    first = rows.end
  }

  var shares = List<Share>()
  for at, found in take linkers {
    SubjectCells { position, cells, .. } = layout.subjects[at]
    shares.push(Share {
      position,
      cells: cells.size(),
      totals: totals[at],
      recount: recounts[at],
      linkers: found,
    })
  }

  shares
}
