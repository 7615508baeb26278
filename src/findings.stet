// Gathers the stripes' results into the findings for each zone, and for all of them together.
import ./categories { Category, category_count, tally_count }
import ./linker { Linkers }
import ./patches { Group }
import ./recounts { Recount }
import ./scanners { Detail }
import ./stripes { Share }
import ./tallies { Cell, Tally }
import ./totals { Totals }

// The groups are in the order of their kinds. There are none if only totals were wanted.
pub data Finding { cells: Size, tallies: [Tally; tally_count], groups: List<Group> }

// `together` is only there if it was asked for, and never has groups.
pub data Findings { zones: List<Finding>, together: Finding? = none }

fn first_losses(groups: [Group], category: Category) -> Size {
  groups.sum(group => {
    if group.kind.category == category and not group.kind.is_repeat { group.cells() } else { 0 }
  })
}

fn recount_of(groups: [Group]) -> Recount {
  Recount {
    unpermitted: first_losses(groups, :unpermitted),
    uncertain: first_losses(groups, :uncertain),
    permitted: first_losses(groups, :permitted),
    unconfirmed: first_losses(groups, :unconfirmed),
  }
}

// The zone's size, its tallies and the recount of its losses are each counted in their own way, so
// each is a check on the others.
fn Finding.adds_up(self, recount: Recount) -> Bool {
  @tallies[..category_count].sum(tally => tally.cells) == @cells
    and @tallies[Int(Category.unpermitted)].cells == recount.unpermitted
    and @tallies[Int(Category.uncertain)].cells == recount.uncertain
    and @tallies[Int(Category.permitted)].cells == recount.permitted
    and @tallies[Int(Category.unconfirmed)].cells == recount.unconfirmed
}

type ZoneSoFar { cells: Size, totals: Totals, recount: Recount, linkers: Linkers }

// The zones are numbered as the shares number them, so all of them together come last.
pub type Gatherer { zones: List<ZoneSoFar>, with_together: Bool }

pub fn Gatherer.new(zones: Size, with_together: Bool) -> Gatherer {
  claim result.zones.size == zones + Int(with_together) and result.with_together == with_together
  claim every zone in result.zones {
    every cells in zone.totals.cells { cells.is_empty() }
  }

  Gatherer {
    zones: List.filled_by(zones + Int(with_together), _ => {
      ZoneSoFar { cells: 0, totals: Totals.new(), recount: Recount {}, linkers: Linkers.new(0) }
    }),
    with_together,
  }
}

// The cells that these shares counted in one tally of one zone.
spec fn counted_by(shares: [Share], zone: Int, tally: Int) -> [Cell] {
  last = shares.last() else return []
  counted_by(shares[..shares.size - 1], zone, tally)
    + if last.zone == zone { last.totals.cells.get(tally) else [] } else { [] }
}

spec fn have_gained(before: [ZoneSoFar], zones: [ZoneSoFar], shares: [Share]) -> Bool {
  zones.size == before.size and every at, zone in zones {
    every tally in 0..tally_count {
      zone.totals.cells[tally] == before[at].totals.cells[tally] + counted_by(shares, at, tally)
    }
  }
}

// Stripes have to be added from north to south.
pub fn Gatherer.add(edit self, take shares: List<Share>) {
  // Each share's cells go to its own zone, and stay in their tallies.
  claim have_gained(old @zones, @zones, old shares)

  for at, share in take shares {
    invariant have_gained(old @zones, @zones, (old shares)[..at])

    edit zone = @zones[share.zone]
    zone.cells += share.cells
    zone.totals.add(share.totals)
    zone.recount.add(share.recount)
    zone.linkers.append(share.linkers)
  }
}

// Panics if the figures don't add up.
fn ZoneSoFar.finish(take self, detail: Detail) -> Finding {
  claim result.is_checked_from(old self, detail)

  groups = @linkers.finish()
  recount = match detail {
    :totals => @recount
    :patches => recount_of(groups)
  }

  finding = Finding { cells: @cells, tallies: @totals.tallies, groups }
  if not finding.adds_up(recount) { panic("a zone's figures don't add up") }
  finding
}

// The finding has the tallies that were gathered, and they add up.
spec fn Finding.is_checked_from(self, zone: ZoneSoFar, detail: Detail) -> Bool {
  @tallies == zone.totals.tallies
    and @adds_up(if detail is :totals { zone.recount } else { recount_of(@groups) })
}

pub fn Gatherer.finish(take self, detail: Detail) -> Findings {
  claim result.zones.size + Int(old @with_together) == (old @zones).size
  claim every at, finding in result.zones { finding.is_checked_from((old @zones)[at], detail) }
  claim if result.together is some(finding) {
    old @with_together and finding.is_checked_from((old @zones)[result.zones.size], :totals)
  } else {
    not old @with_together
  }

  var together: Finding? = none
  if @with_together {
    last = @zones.pop() else panic("all the zones together come last")
    together = last.finish(:totals)
  }

  var zones = List<Finding>()
  for zone in take @zones { zones.push(zone.finish(detail)) }

  Findings { zones, together }
}
