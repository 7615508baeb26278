// A case: everything that the lawyers supply, apart from the grids' own cells.
import time
import ./grid { Grid }
import ./permits { Period }
import ./polygons { Polygon }

pub data Zone { name: Text, parts: List<Polygon> }

// A permit with several areas or periods is several of these, with one id.
pub data Permit { id: Text, period: Period, area: Polygon }

pub data Case {
  grid: Grid,
  intact_from: u8,         // The lowest vegetation value that counts as intact.
  dates: List<time.Date>,  // One for each survey, earliest first.
  zones: List<Zone>,
  permits: List<Permit>,
} where dates.size >= 2

// The days on which a loss between these two surveys could have happened.
pub fn Case.window(self, last_intact: Size, first_cleared: Size) -> Period {
  Period { first: @dates[last_intact].day_number(), last: @dates[first_cleared].day_number() }
}
