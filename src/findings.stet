// Gathers the stripes' results into the findings for each zone.
import ./categories { Category, category_count }
import ./layout { Layout }
import ./patches { Linker, Patch }
import ./stripes { Share }
import ./tallies { Tally }

pub data Finding { cells: Size, tallies: [Tally; category_count], patches: List<Patch> }

// The zone's size, its tallies and its patches are each counted in their own way, so each is a
// check on the others.
pub fn Finding.adds_up(self) -> Bool {
  @tallies.sum(tally => tally.cells) == @cells
    and [Category.unpermitted, :uncertain, :permitted].all(category => {
      @tallies[Int(category)].cells == @patches.sum(patch => {
        if patch.kind.category == category and not patch.kind.is_repeat { patch.cells } else { 0 }
      })
    })
}

type ZoneSoFar { cells: Size, tallies: [Tally; category_count], linker: Linker }

pub type Gatherer { zones: List<ZoneSoFar> }

pub fn Gatherer.new(layout: Layout) -> Gatherer {
  Gatherer {
    zones: layout.zones.map(cells => {
      ZoneSoFar { cells: cells.size(), tallies: [Tally {}; category_count], linker: Linker.new() }
    }),
  }
}

// Stripes have to be added from north to south.
pub fn Gatherer.add(edit self, take shares: List<Share>) {
  for share in shares {
    edit zone = @zones[share.zone]
    for category, tally in share.tallies { zone.tallies[category].add(tally) }
    zone.linker.add(share.runs)
  }
}

// Returns a Finding for each of the case's zones.
pub fn Gatherer.finish(take self) -> List<Finding> {
  var findings = List<Finding>()
  for zone in take @zones {
    finding = Finding { cells: zone.cells, tallies: zone.tallies, patches: zone.linker.finish() }
    if not finding.adds_up() { panic("a zone's figures don't add up") }
    findings.push(finding)
  }

  findings
}
