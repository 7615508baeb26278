// A case: everything that the lawyers supply, apart from the grids' own cells.
import time
import ./grid { Grid }
import ./history { Needed }
import ./permits { Period }
import ./polygons { Polygon }
import ./rules { day_of }

pub data Zone { name: Text, parts: List<Polygon> }

// A permit with several areas or periods is several of these, with one id.
pub data Permit { id: Text, period: Period, area: Polygon }

pub data Case {
  grid: Grid,
  intact_from: u8,  // The lowest vegetation value that counts as intact.
  confirm_sightings: Needed = 1,
  list_from_cells: Size = 1,  // A patch with fewer cells isn't listed.
  dates: List<time.Date>,     // One for each survey, earliest first.
  zones: List<Zone>,
  permits: List<Permit>,
} where dates.size >= 2, every at in 1..dates.size { dates[at - 1] < dates[at] }

// The days on which a loss between these two surveys could have happened.
pub fn Case.window(self, last_intact: Size, first_cleared: Size) -> Period {
  claim result.first == day_of(self, last_intact) and result.last == day_of(self, first_cleared)

  Period { first: @dates[last_intact].day_number(), last: @dates[first_cleared].day_number() }
}

pub spec fn Zone.has(self, grid: Grid, row: Int, column: Int) -> Bool {
  0 <= column < grid.columns and any part in @parts { part.has_centre(grid, row, column) }
}

// The permit's area has the cell's centre, or its outline passes through the cell.
pub spec fn Permit.touches(self, grid: Grid, row: Int, column: Int) -> Bool {
  0 <= column < grid.columns
    and (@area.has_centre(grid, row, column) or @area.cuts(grid, row, column))
}

pub spec fn Permit.fills(self, grid: Grid, row: Int, column: Int) -> Bool {
  0 <= column < grid.columns
    and @area.has_centre(grid, row, column)
    and not @area.cuts(grid, row, column)
}

pub spec fn Case.is_touched_on(self, row: Int, column: Int, day: Int) -> Bool {
  opaque
  any permit in @permits {
    permit.period.first <= day <= permit.period.last and permit.touches(@grid, row, column)
  }
}

pub spec fn Case.is_covered_on(self, row: Int, column: Int, day: Int) -> Bool {
  opaque
  any permit in @permits {
    permit.period.first <= day <= permit.period.last and permit.fills(@grid, row, column)
  }
}
