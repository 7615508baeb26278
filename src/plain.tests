// The plain version. It's written from the rules in README.md, looks at one cell and one day at a
// time, and calls none of the program's code. Keep it that way.
import ./cases { Case, Permit, Zone }
import ./categories { Category }
import ./patches { Kind, Patch }
import ./plain_geometry { covers_only_part, has_centre }
import ./tallies { Bounds, Tally }

// One survey's files, with a byte for each cell.
pub data Survey { vegetation: List<u8>, cloud: List<u8>, no_data: u8? }

// The last tally is unpermitted_later.
pub data Finding { cells: Size, tallies: [Tally; 10], patches: List<(Kind, Patch)> }

data Cell { row: Size, column: Size }
data Look { survey: Size, is_intact: Bool }
data CellLoss { kind: Kind, permits: List<Size>, has_regrown: Bool }

fn clear_looks(case: Case, surveys: [Survey], cell: Cell) -> List<Look> {
  at = cell.row * case.grid.columns + cell.column
  var looks = List<Look>()
  for number, survey in surveys {
    if survey.cloud[at] != 0 or survey.no_data == survey.vegetation[at] { continue }
    looks.push(Look { survey: number, is_intact: survey.vegetation[at] >= case.intact_from })
  }

  looks
}

fn is_in_force(permit: Permit, day: Int) -> Bool {
  permit.period.first <= day <= permit.period.last
}

// Also returns the permits that touched the cell between the two surveys.
fn judge(case: Case, cell: Cell, last_intact: Size, first_cleared: Size) -> (Category, List<Size>) {
  days = case.dates[last_intact].through(case.dates[first_cleared]).map(date => date.day_number())
  var touching = List<Size>(), whole = List<Permit>()
  for number, permit in case.permits {
    is_cut = covers_only_part(permit.area, case.grid, cell.row, cell.column)
    is_inside = has_centre(permit.area, case.grid, cell.row, cell.column)
    if (is_cut or is_inside) and days.any(day => is_in_force(permit, day)) { touching.push(number) }
    if is_inside and not is_cut { whole.push(permit) }
  }

  category: Category = if touching.is_empty() {
    :unpermitted
  } else if days.all(day => whole.any(permit => is_in_force(permit, day))) {
    :permitted
  } else {
    :uncertain
  }

  (category, touching)
}

// Whether the cell is standing after each of its sightings.
fn standing_after(case: Case, looks: [Look]) -> List<Bool> {
  var standing = List<Bool>(), in_a_row = 0
  for look in looks {
    was_standing = standing.last() else look.is_intact
    in_a_row = if look.is_intact == was_standing { 0 } else { in_a_row + 1 }
    if in_a_row == case.confirm_sightings {
      standing.push(look.is_intact)
      in_a_row = 0
    } else {
      standing.push(was_standing)
    }
  }

  standing
}

fn losses(case: Case, cell: Cell, looks: [Look]) -> List<CellLoss> {
  standing = standing_after(case, looks)
  var found = List<CellLoss>()
  for at in 1..looks.size {
    if standing[at - 1] and not standing[at] {
      start = at + 1 - case.confirm_sightings
      (last_intact, first_cleared) = (looks[start - 1].survey, looks[start].survey)
      (category, permits) = judge(case, cell, last_intact, first_cleared)
      kind = Kind { first_cleared, last_intact, is_repeat: not found.is_empty(), category }
      found.push(CellLoss { kind, permits, has_regrown: standing[at..].has(true) })
    }
  }

  if standing.last() == true
      and looks.find_last_where(look => look.is_intact) is some(at)
      and at < looks.size - 1 {
    (last_intact, first_cleared) = (looks[at].survey, looks[at + 1].survey)
    (_, permits) = judge(case, cell, last_intact, first_cleared)
    kind = Kind {
      first_cleared,
      last_intact,
      is_repeat: not found.is_empty(),
      category: :unconfirmed,
    }

    found.push(CellLoss { kind, permits, has_regrown: false })
  }

  found
}

fn category_of(case: Case, surveys: [Survey], cell: Cell) -> Category {
  looks = clear_looks(case, surveys, cell)
  if losses(case, cell, looks).first() is some(loss) { return loss.kind.category }
  last = looks.last() else return :never_seen
  if standing_after(case, looks).last() == true {
    if last.survey == surveys.size - 1 { :intact } else { :hidden_after_intact }
  } else {
    if looks[0].survey == 0 { :already_cleared } else { :hidden_before_cleared }
  }
}

fn is_unpermitted_later(case: Case, surveys: [Survey], cell: Cell) -> Bool {
  categories = losses(case, cell, clear_looks(case, surveys, cell)).map(loss => loss.kind.category)
  categories.first() is some(:permitted | :uncertain) and categories[1..].has(:unpermitted)
}

fn tally_of(cells: [Cell]) -> Tally {
  columns = cells.map(cell => cell.column).sorted()
  rows = cells.map(cell => cell.row).sorted()
  if cells.is_empty() { return Tally {} }
  last = cells.size - 1
  Tally {
    cells: cells.size,
    bounds: Bounds {
      left: columns[0],
      top: rows[0],
      right: columns[last] + 1,
      bottom: rows[last] + 1,
    },
  }
}

// The cells that are in any of these zones.
fn cells_of(case: Case, zones: [Zone]) -> List<Cell> {
  var cells = List<Cell>()
  for row in 0..case.grid.rows {
    for column in 0..case.grid.columns {
      if zones.any(zone => zone.parts.any(part => has_centre(part, case.grid, row, column))) {
        cells.push(Cell { row, column })
      }
    }
  }

  cells
}

// Floods outward from the start, and removes each loss that it reaches from `left`.
fn flood(edit left: Map<(Kind, Int, Int), CellLoss>, kind: Kind, start: Cell) -> Patch {
  var members = List<Cell>(), permits = Set<Size>(), regrown = 0
  var waiting: List<(Int, Int)> = [(start.row, start.column)]
  while waiting.pop() is some((row, column)) {
    loss = left.swap_remove((kind, row, column)) else continue
    members.push(Cell { row, column })
    permits.extend(loss.permits)
    if loss.has_regrown { regrown += 1 }
    for down in -1..=1 {
      for across in -1..=1 { waiting.push((row + down, column + across)) }
    }
  }

  bounds = tally_of(members).bounds else panic("the start is a member")
  Patch {
    first_column: start.column,
    cells: members.size,
    bounds,
    regrown,
    permits: permits.keys().sorted(),
  }
}

fn patches_of(case: Case, surveys: [Survey], cells: [Cell]) -> List<(Kind, Patch)> {
  var left = Map<(Kind, Int, Int), CellLoss>(), patches = List<(Kind, Patch)>()
  for cell in cells {
    for loss in losses(case, cell, clear_looks(case, surveys, cell)) {
      left[(loss.kind, cell.row, cell.column)] = loss
    }
  }

  for (kind, row, column) in left.keys() {
    if left.has((kind, row, column)) {
      patches.push((kind, flood(edit left, kind, Cell { row, column })))
    }
  }

  patches.sorted_by(
    ((kind, _)) => (kind.first_cleared, kind.last_intact, kind.is_repeat, Int(kind.category))
  )
}

fn tallies_of(case: Case, surveys: [Survey], cells: [Cell]) -> [Tally; 10] {
  var by_tally = List.filled(10, List<Cell>()), tallies = [Tally {}; 10]
  for cell in cells {
    by_tally[Int(category_of(case, surveys, cell))].push(cell)
    if is_unpermitted_later(case, surveys, cell) { by_tally[9].push(cell) }
  }

  for at, members in by_tally { tallies[at] = tally_of(members) }
  tallies
}

pub fn findings_of(case: Case, surveys: [Survey]) -> List<Finding> {
  case.zones.map(zone => {
    cells = cells_of(case, [zone])
    Finding {
      cells: cells.size,
      tallies: tallies_of(case, surveys, cells),
      patches: patches_of(case, surveys, cells),
    }
  })
}

pub fn together_of(case: Case, surveys: [Survey]) -> Finding {
  cells = cells_of(case, case.zones)
  Finding { cells: cells.size, tallies: tallies_of(case, surveys, cells), patches: [] }
}
