// Gathers the stripes' results into the findings for each zone.
import ./categories { Category, category_count }
import ./linker { Linkers }
import ./patches { Group }
import ./scanners { Detail }
import ./stripes { Share }
import ./tallies { Tally }
import ./totals { Totals }

// The groups are in the order of their kinds. There are none if only totals were wanted.
pub data Finding { cells: Size, tallies: [Tally; category_count], groups: List<Group> }

// The zone's size, its tallies and its patches are each counted in their own way, so each is a
// check on the others.
fn Finding.adds_up(self, detail: Detail) -> Bool {
  if @tallies.sum(tally => tally.cells) != @cells { return false }
  detail is :totals or [Category.unpermitted, :uncertain, :permitted].all(category => {
    @tallies[Int(category)].cells == @groups.sum(group => {
      if group.kind.category == category and not group.kind.is_repeat { group.cells() } else { 0 }
    })
  })
}

type ZoneSoFar { cells: Size, totals: Totals, linkers: Linkers }

pub type Gatherer { zones: List<ZoneSoFar> }

pub fn Gatherer.new(zones: Size) -> Gatherer {
  Gatherer {
    zones: List.filled_by(zones, _ => {
      ZoneSoFar { cells: 0, totals: Totals.new(), linkers: Linkers.new(0) }
    }),
  }
}

// Stripes have to be added from north to south.
pub fn Gatherer.add(edit self, take shares: List<Share>) {
  for share in take shares {
    edit zone = @zones[share.zone]
    zone.cells += share.cells
    zone.totals.add(share.totals)
    zone.linkers.append(share.linkers)
  }
}

// Returns a Finding for each of the case's zones.
pub fn Gatherer.finish(take self, detail: Detail) -> List<Finding> {
  var findings = List<Finding>()
  for zone in take @zones {
    groups = zone.linkers.finish()
    finding = Finding { cells: zone.cells, tallies: zone.totals.tallies, groups }
    if not finding.adds_up(detail) { panic("a zone's figures don't add up") }
    findings.push(finding)
  }

  findings
}
