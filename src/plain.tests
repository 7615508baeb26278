// The plain version. It's written from the rules in README.md, looks at one cell and one day at a
// time, and calls none of the program's code. Keep it that way.
import ./cases { Case, Permit, Zone }
import ./categories { Category }
import ./findings { Finding }
import ./plain_geometry { cuts, has_centre }
import ./tallies { Bounds, Tally }

// One survey's files, with a byte for each cell.
pub data Survey { vegetation: List<u8>, cloud: List<u8>, intact_from: u8, no_data: u8? }

data Cell { row: Size, column: Size }
data Look { survey: Size, is_intact: Bool }
data CellLoss { last_intact: Size, first_cleared: Size, category: Category }

fn clear_looks(case: Case, surveys: [Survey], cell: Cell) -> List<Look> {
  at = cell.row * case.grid.columns + cell.column
  var looks = List<Look>()
  for number, survey in surveys {
    if survey.cloud[at] != 0 or survey.no_data == survey.vegetation[at] { continue }
    looks.push(Look { survey: number, is_intact: survey.vegetation[at] >= survey.intact_from })
  }

  looks
}

fn is_in_force(permit: Permit, day: Int) -> Bool {
  permit.period.first <= day <= permit.period.last
}

fn loss_between(case: Case, cell: Cell, last_intact: Size, first_cleared: Size) -> CellLoss {
  days = case.dates[last_intact].through(case.dates[first_cleared]).map(date => date.day_number())
  var touching = List<Permit>(), whole = List<Permit>()
  for permit in case.permits {
    is_cut = cuts(permit.area, case.grid, cell.row, cell.column)
    is_inside = has_centre(permit.area, case.grid, cell.row, cell.column)
    if (is_cut or is_inside) and days.any(day => is_in_force(permit, day)) { touching.push(permit) }
    if is_inside and not is_cut { whole.push(permit) }
  }

  category: Category = if touching.is_empty() {
    :unpermitted
  } else if days.all(day => whole.any(permit => is_in_force(permit, day))) {
    :permitted
  } else {
    :uncertain
  }

  CellLoss { last_intact, first_cleared, category }
}

fn losses(case: Case, cell: Cell, looks: [Look]) -> List<CellLoss> {
  var found = List<CellLoss>()
  for at in 1..looks.size {
    if looks[at - 1].is_intact and not looks[at].is_intact {
      found.push(loss_between(case, cell, looks[at - 1].survey, looks[at].survey))
    }
  }

  found
}

fn category_of(case: Case, surveys: [Survey], cell: Cell) -> Category {
  looks = clear_looks(case, surveys, cell)
  if losses(case, cell, looks).first() is some(loss) { return loss.category }
  last = looks.last() else return :never_seen
  if last.is_intact {
    if last.survey == surveys.size - 1 { :intact } else { :hidden_after_intact }
  } else {
    if looks[0].survey == 0 { :already_cleared } else { :hidden_before_cleared }
  }
}

fn tally_of(cells: [Cell]) -> Tally {
  columns = cells.map(cell => cell.column).sorted()
  rows = cells.map(cell => cell.row).sorted()
  if cells.is_empty() { return Tally {} }
  last = cells.size - 1
  Tally {
    cells: cells.size,
    bounds: Bounds {
      left: columns[0],
      top: rows[0],
      right: columns[last] + 1,
      bottom: rows[last] + 1,
    },
  }
}

fn cells_of(case: Case, zone: Zone) -> List<Cell> {
  var cells = List<Cell>()
  for row in 0..case.grid.rows {
    for column in 0..case.grid.columns {
      if zone.parts.any(part => has_centre(part, case.grid, row, column)) {
        cells.push(Cell { row, column })
      }
    }
  }

  cells
}

pub fn findings_of(case: Case, surveys: [Survey]) -> List<Finding> {
  case.zones.map(zone => {
    cells = cells_of(case, zone)
    var by_category = List.filled(8, List<Cell>()), tallies = [Tally {}; 8]
    for cell in cells {
      by_category[Int(category_of(case, surveys, cell))].push(cell)
    }

    for at, members in by_category { tallies[at] = tally_of(members) }
    Finding { cells: cells.size, tallies }
  })
}
