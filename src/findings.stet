// Gathers the stripes' results into the findings for each zone.
import ./categories { Category, category_count }
import ./layout { Layout }
import ./linker { Linker }
import ./patches { Group, Kind }
import ./stripes { Share }
import ./tallies { Tally }

// The groups are in the order of their kinds.
pub data Finding { cells: Size, tallies: [Tally; category_count], groups: List<Group> }

// The zone's size, its tallies and its patches are each counted in their own way, so each is a
// check on the others.
pub fn Finding.adds_up(self) -> Bool {
  @tallies.sum(tally => tally.cells) == @cells
    and [Category.unpermitted, :uncertain, :permitted].all(category => {
      @tallies[Int(category)].cells == @groups.sum(group => {
        if group.kind.category == category and not group.kind.is_repeat { group.cells() } else { 0 }
      })
    })
}

type ZoneSoFar { cells: Size, tallies: [Tally; category_count], linkers: Map<Kind, Linker> }

pub type Gatherer { zones: List<ZoneSoFar> }

pub fn Gatherer.new(layout: Layout) -> Gatherer {
  Gatherer {
    zones: layout.zones.map(cells => {
      ZoneSoFar { cells: cells.size(), tallies: [Tally {}; category_count], linkers: Map() }
    }),
  }
}

// Stripes have to be added from north to south.
pub fn Gatherer.add(edit self, take shares: List<Share>) {
  for share in take shares {
    edit zone = @zones[share.zone]
    for category, tally in share.tallies { zone.tallies[category].add(tally) }
    for kind, linker in take share.linkers {
      zone.linkers.get_or_insert_by(kind, Linker.new).append(linker)
    }
  }
}

// Returns a Finding for each of the case's zones.
pub fn Gatherer.finish(take self) -> List<Finding> {
  var findings = List<Finding>()
  for zone in take @zones {
    var groups = List<Group>()
    for kind, linker in take zone.linkers { groups.push(linker.finish(kind)) }
    groups.sort_by(group => group.kind.order())
    finding = Finding { cells: zone.cells, tallies: zone.tallies, groups }
    if not finding.adds_up() { panic("a zone's figures don't add up") }
    findings.push(finding)
  }

  findings
}
