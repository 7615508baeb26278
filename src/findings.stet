// Gathers the bands' results into the findings for each zone.
import ./bands { Share }
import ./categories { category_count }
import ./layout { Layout }
import ./tallies { Tally }

pub data Finding { cells: Size, tallies: [Tally; category_count] }

pub type Gatherer { zones: List<Finding> }

pub fn Gatherer.new(layout: Layout) -> Gatherer {
  Gatherer {
    zones: layout.zones.map(cells => {
      Finding { cells: cells.size(), tallies: [Tally {}; category_count] }
    }),
  }
}

pub fn Gatherer.add(edit self, take shares: List<Share>) {
  for share in take shares {
    edit zone = @zones[share.zone]
    for category, tally in share.tallies { zone.tallies[category].add(tally) }
  }
}

// Returns a Finding for each of the case's zones. A zone's size comes from its boundary alone, and
// not from the tallies, so it's a check on them.
pub fn Gatherer.finish(take self) -> List<Finding> {
  for zone in @zones {
    if zone.tallies.sum(tally => tally.cells) != zone.cells {
      panic("a zone's categories don't add up to its size")
    }
  }

  take @zones
}
