// Joins runs of lost cells into patches. Two cells are in one patch if they meet at a side or a
// corner, and their losses are of the same Kind.
import graph
import ./categories { Category }
import ./tallies { Bounds }

pub data Kind { first_cleared: Size, last_intact: Size, is_repeat: Bool, category: Category }

fn Kind.order(self) -> (Int, Int, Bool, Int) {
  (@first_cleared, @last_intact, @is_repeat, Int(@category))
}

pub data Patch {
  kind: Kind,
  cells: Size,
  bounds: Bounds,
  regrown: Size,        // How many of the cells were seen intact again later.
  permits: List<Size>,  // Those that covered any of it between the two sightings, in order.
}

fn Patch.absorb(edit self, other: Patch) {
  @cells += other.cells
  @bounds = @bounds.join(other.bounds)
  @regrown += other.regrown
  for permit in other.permits {
    at = @permits.partition_point(known => known < permit)
    if @permits.get(at) != permit { @permits.insert(at, permit) }
  }
}

// A run is a patch that's one row high. This puts a row's runs in the order that a Linker needs,
// and joins those that were only split by the end of a word.
pub fn append_row(edit runs: List<Patch>, take row: List<Patch>) {
  row.sort_by(run => run.kind.order())  // The sort is stable, so each kind stays west to east.
  row_start = runs.size
  for run in take row {
    if runs.size > row_start
        and runs.last() is some(last)
        and last.kind == run.kind
        and last.bounds.right == run.bounds.left {
      runs[runs.size - 1].absorb(run)
    } else {
      runs.push(run)
    }
  }
}

// A run, and the piece that it was added to.
data Placed { kind: Kind, bounds: Bounds, piece: Size }

// Takes one zone's runs, a row at a time from north to south. A run that touches nothing above it
// starts a piece, and pieces that turn out to meet further down are joined at the end.
pub type Linker {
  pieces: List<Patch> = [],
  joined: graph.UnionFind = graph.UnionFind.new(),
  above: List<Placed> = [],
}

pub fn Linker.new() -> Linker { Linker {} }

fn Placed.comes_before(self, run: Patch) -> Bool {
  if @kind == run.kind { @bounds.right < run.bounds.left } else { @kind.order() < run.kind.order() }
}

fn Linker.add_row(edit self, runs: [Patch]) {
  var placed = List<Placed>(), first = 0
  if @above.first()?.bounds.bottom != runs[0].bounds.top { @above.clear() }
  for run in runs {
    while first < @above.size and @above[first].comes_before(run) { first += 1 }

    var piece: Size? = none
    for neighbour in @above[first..] {
      if neighbour.kind != run.kind or neighbour.bounds.left > run.bounds.right { break }
      if piece is some(own) {
        _ = @joined.union(own, neighbour.piece)
      } else {
        piece = neighbour.piece
      }
    }

    placed.push(Placed { kind: run.kind, bounds: run.bounds, piece: piece else @pieces.size })
    if piece is some(own) { @pieces[own].absorb(run) } else { @pieces.push(run) }
  }

  @above = placed
}

// The runs are whole rows, from `append_row`.
pub fn Linker.add(edit self, runs: [Patch]) {
  for row in runs.chunks_by(run => run.bounds.top) { @add_row(row) }
}

// Returns the patches by kind, and then in the reading order of their first cells.
pub fn Linker.finish(take self) -> List<Patch> {
  var patches = List<Patch>(), positions = List<Size>()
  for at, piece in take @pieces {
    root = @joined.find(at)  // This is the earliest piece of the patch.
    positions.push(patches.size)
    if root == at { patches.push(piece) } else { patches[positions[root]].absorb(piece) }
  }

  patches.sort_by(patch => patch.kind.order())
  patches
}
