// Gathers the stripes' results into a finding for each subject.
import ./categories { Category, category_count, tally_count }
import ./linker { Linkers }
import ./patches { Group }
import ./recounts { Recount }
import ./stripes { Share }
import ./subjects { Subject }
import ./tallies { Cell, Tally }
import ./totals { Totals }

// The groups are in the order of their kinds. There are none if only totals were wanted.
pub data Finding {
  subject: Subject,
  cells: Size,
  tallies: [Tally; tally_count],
  groups: List<Group>,
}

fn first_losses(groups: [Group], category: Category) -> Size {
  groups.sum(group => {
    if group.kind.category == category and not group.kind.is_repeat { group.cells() } else { 0 }
  })
}

fn recount_of(groups: [Group]) -> Recount {
  Recount {
    unpermitted: first_losses(groups, :unpermitted),
    uncertain: first_losses(groups, :uncertain),
    permitted: first_losses(groups, :permitted),
    unconfirmed: first_losses(groups, :unconfirmed),
  }
}

// The subject's size, its tallies and the recount of its losses are each counted in their own way,
// so each is a check on the others.
fn Finding.adds_up(self, recount: Recount) -> Bool {
  @tallies[..category_count].sum(tally => tally.cells) == @cells
    and @tallies[Int(Category.unpermitted)].cells == recount.unpermitted
    and @tallies[Int(Category.uncertain)].cells == recount.uncertain
    and @tallies[Int(Category.permitted)].cells == recount.permitted
    and @tallies[Int(Category.unconfirmed)].cells == recount.unconfirmed
}

// What the stripes so far hold of one subject.
type Gathered { subject: Subject, cells: Size, totals: Totals, recount: Recount, linkers: Linkers }

pub type Gatherer { so_far: List<Gathered> }

pub fn Gatherer.new(subjects: [Subject]) -> Gatherer {
  claim result.so_far.size == subjects.size and every at, it in result.so_far {
    it.subject == subjects[at] and every cells in it.totals.cells { cells.is_empty() }
  }

  Gatherer {
    so_far: subjects.map(subject => Gathered {
      subject,
      cells: 0,
      totals: Totals.new(),
      recount: Recount {},
      linkers: Linkers.new(0),
    }),
  }
}

// The cells that these shares counted in one tally of one subject.
spec fn counted_by(shares: [Share], position: Int, tally: Int) -> [Cell] {
  last = shares.last() else return []
  counted_by(shares[..shares.size - 1], position, tally)
    + if last.position == position { last.totals.cells.get(tally) else [] } else { [] }
}

spec fn have_gained(before: [Gathered], after: [Gathered], shares: [Share]) -> Bool {
  after.size == before.size and every at, it in after {
    it.subject == before[at].subject and every tally in 0..tally_count {
      it.totals.cells[tally] == before[at].totals.cells[tally] + counted_by(shares, at, tally)
    }
  }
}

// Stripes have to be added from north to south.
pub fn Gatherer.add(edit self, take shares: List<Share>) {
  // Each share's cells go to its own subject, and stay in their tallies.
  claim have_gained(old @so_far, @so_far, old shares)

  for at, share in take shares {
    invariant have_gained(old @so_far, @so_far, (old shares)[..at])

    edit gathered = @so_far[share.position]
    gathered.cells += share.cells
    gathered.totals.add(share.totals)
    gathered.recount.add(share.recount)
    gathered.linkers.append(share.linkers)
  }
}

// Panics if the figures don't add up.
fn Gathered.finish(take self) -> Finding {
  claim result.is_checked_from(old self)

  groups = @linkers.finish()
  recount = match @subject.detail() {
    :totals => @recount
    :patches => recount_of(groups)
  }

  finding = Finding { subject: @subject, cells: @cells, tallies: @totals.tallies, groups }
  if not finding.adds_up(recount) { panic("a zone's figures don't add up") }
  finding
}

// The finding has the tallies that were gathered for its subject, and they add up.
spec fn Finding.is_checked_from(self, gathered: Gathered) -> Bool {
  @subject == gathered.subject
    and @tallies == gathered.totals.tallies
    and @adds_up(if @subject.detail() is :totals { gathered.recount } else { recount_of(@groups) })
}

// The findings are in the order of their subjects.
pub fn Gatherer.finish(take self) -> List<Finding> {
  claim result.size == (old @so_far).size
  claim every at, finding in result { finding.is_checked_from((old @so_far)[at]) }

  var findings = List<Finding>()
  for gathered in take @so_far { findings.push(gathered.finish()) }

  findings
}
