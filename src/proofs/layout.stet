// Why a word's covers say what the case's permits do.
part of layout

proof fn one_more_permit(
  permit: PermitCells,
  earlier: [PermitCells],
  before: [Cover],
  covers: [Cover],
  centres: u64,
  cut: u64,
  cell: Int,
  row: Int,
  column: Int,
) {
  require stand_for(before, cell, earlier, row, column),
    permit.is_added(before, covers, centres, cut),
    0 <= cell < 64
  require has_bit(centres, cell) == permit.centres.has(row, column),
    has_bit(cut, cell) == permit.cut.has(row, column)
  claim stand_for(covers, cell, earlier + [permit], row, column)

  prove every day: Int {
    is_covered_on(covers, cell, day)
      == (is_covered_on(before, cell, day) or permit.period.has(day) and permit.fills(row, column))
  }
}

proof fn permits_are_the_cases(
  permits: [PermitCells],
  case: Case,
  rows: Rows,
  covers: [Cover],
  cell: Int,
  row: Int,
  column: Int,
) {
  require are_permits_of(permits, case, case.permits.size, rows), rows.first <= row < rows.end
  require stand_for(covers, cell, permits, row, column)
  claim speak_for(covers, cell, case, row, column)
}

pub proof fn no_permit_is_left_out(layout: Layout, case: Case, row: Int, column: Int, day: Int) {
  require layout.has_permits_of(case), layout.stripe.first <= row < layout.stripe.end
  claim if case.is_touched_on(row, column, day) {
    any it in layout.permits { it.touches(row, column) }
  }
}
