// Gathers the stripes' results into the findings for each zone.
import ./categories { Category, category_count, tally_count }
import ./linker { Linkers }
import ./patches { Group }
import ./recounts { Recount }
import ./scanners { Detail }
import ./stripes { Share }
import ./tallies { Cell, Tally }
import ./totals { Totals }

// The groups are in the order of their kinds. There are none if only totals were wanted.
pub data Finding { cells: Size, tallies: [Tally; tally_count], groups: List<Group> }

fn first_losses(groups: [Group], category: Category) -> Size {
  groups.sum(group => {
    if group.kind.category == category and not group.kind.is_repeat { group.cells() } else { 0 }
  })
}

fn recount_of(groups: [Group]) -> Recount {
  Recount {
    unpermitted: first_losses(groups, :unpermitted),
    uncertain: first_losses(groups, :uncertain),
    permitted: first_losses(groups, :permitted),
    unconfirmed: first_losses(groups, :unconfirmed),
  }
}

// The zone's size, its tallies and the recount of its losses are each counted in their own way, so
// each is a check on the others.
fn Finding.adds_up(self, recount: Recount) -> Bool {
  @tallies[..category_count].sum(tally => tally.cells) == @cells
    and @tallies[Int(Category.unpermitted)].cells == recount.unpermitted
    and @tallies[Int(Category.uncertain)].cells == recount.uncertain
    and @tallies[Int(Category.permitted)].cells == recount.permitted
    and @tallies[Int(Category.unconfirmed)].cells == recount.unconfirmed
}

type ZoneSoFar { cells: Size, totals: Totals, recount: Recount, linkers: Linkers }

pub type Gatherer { zones: List<ZoneSoFar> }

pub fn Gatherer.new(zones: Size) -> Gatherer {
  claim result.zones.size == zones
  claim every zone in result.zones {
    every cells in zone.totals.cells { cells.is_empty() }
  }

  Gatherer {
    zones: List.filled_by(zones, _ => {
      ZoneSoFar { cells: 0, totals: Totals.new(), recount: Recount {}, linkers: Linkers.new(0) }
    }),
  }
}

// The cells that these shares counted in one tally of one zone.
spec fn counted_by(shares: [Share], zone: Int, tally: Int) -> [Cell] {
  last = shares.last() else return []
  counted_by(shares[..shares.size - 1], zone, tally)
    + if last.zone == zone { last.totals.cells.get(tally) else [] } else { [] }
}

spec fn have_gained(before: [ZoneSoFar], zones: [ZoneSoFar], shares: [Share]) -> Bool {
  zones.size == before.size and every at, zone in zones {
    every tally in 0..tally_count {
      zone.totals.cells[tally] == before[at].totals.cells[tally] + counted_by(shares, at, tally)
    }
  }
}

// Stripes have to be added from north to south.
pub fn Gatherer.add(edit self, take shares: List<Share>) {
  // Each share's cells go to its own zone, and stay in their tallies.
  claim have_gained(old @zones, @zones, old shares)

  for at, share in take shares {
    invariant have_gained(old @zones, @zones, (old shares)[..at])

    edit zone = @zones[share.zone]
    zone.cells += share.cells
    zone.totals.add(share.totals)
    zone.recount.add(share.recount)
    zone.linkers.append(share.linkers)
  }
}

// Returns a Finding for each of the case's zones, or panics if one doesn't add up.
pub fn Gatherer.finish(take self, detail: Detail) -> List<Finding> {
  claim result.size == (old @zones).size
  claim every at, finding in result {
    finding.adds_up(
      if detail is :totals { (old @zones)[at].recount } else { recount_of(finding.groups) }
    )
  }

  claim every at, finding in result { finding.tallies == (old @zones)[at].totals.tallies }

  var findings = List<Finding>()
  for at, zone in take @zones {
    invariant findings.size == at

    groups = zone.linkers.finish()
    recount = match detail {
      :totals => zone.recount
      :patches => recount_of(groups)
    }

    finding = Finding { cells: zone.cells, tallies: zone.totals.tallies, groups }
    if not finding.adds_up(recount) { panic("a zone's figures don't add up") }
    findings.push(finding)
  }

  findings
}
