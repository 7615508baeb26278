// Joins runs of lost cells, of one zone and one kind, into patches.
import graph
import ./patches { Group, Kind, Patch }
import ./regions { Span }
import ./specks { Speck, Specks }

// A single cell is a speck until something touches it. Any other run belongs to a piece.
type Owner = speck(Speck) | piece(Size)
data Run { left: Size, right: Size, owner: Owner }

// Takes runs in reading order. A run that touches nothing before it starts a piece, and pieces that
// turn out to meet further down are joined at the end.
pub type Linker {
  row: Size = 0,
  current: List<Run> = [],  // The runs of that row.
  above: List<Run> = [],    // Those of the row before it.
  passed: Size = 0,         // How many of `above` are too far west for any later run to touch.
  specks: Specks = Specks.new(),
  pieces: List<Patch> = [],
  joined: graph.UnionFind = graph.UnionFind.new(),

  // The runs of a stripe's first row may touch the stripe before, so they're kept until `append`.
  top_row: Size? = none,
  top: List<Run> = [],
}

pub fn Linker.new() -> Linker { Linker {} }

pub fn Linker.for_stripe(top_row: Size) -> Linker { Linker { row: top_row, top_row } }

// Nothing more can touch the row above, so its specks are final.
inline fn Linker.step_down(edit self) {
  if @top_row == @row - 1 {
    @top = @above.take()
  } else {
    for run in @above {
      if run.owner is :speck(speck) { @specks.push(speck) }
    }
  }

  swap(edit @above, edit @current)
  @current.clear()
  @passed = 0
  @row += 1
}

fn Linker.move_to(edit self, row: Size) {
  require row >= @row

  for _ in 0..min(row - @row, 2) { @step_down() }
  @row = row
}

fn Run.piece(edit self, edit pieces: List<Patch>) -> Size {
  match @owner {
    :piece(piece) => piece
    :speck(speck) => {
      @owner = :piece(pieces.size)
      pieces.push(Patch.of_speck(speck))
      pieces.size - 1
    }
  }
}

// Joins all that the current row's next run touches, and returns one of those pieces.
inline fn Linker.join_neighbours(edit self, left: Size, right: Size) -> Size? {
  var piece: Size? = none
  if @current.last()?.right == left { piece = @current[@current.size - 1].piece(edit @pieces) }
  while @passed < @above.size and @above[@passed].right < left { @passed += 1 }
  for edit neighbour in @above[@passed..] {
    if neighbour.left > right { break }
    other = neighbour.piece(edit @pieces)
    if piece is not some(own) {
      piece = other
    } else if own != other {
      _ = @joined.union(own, other)
    }
  }

  piece
}

// `regrown` is how many of the run's cells were seen intact again.
pub fn Linker.add(edit self, span: Span, regrown: Size, permits: [Size]) {
  if span.row != @row { @move_to(span.row) }
  owner: Owner = if @join_neighbours(span.start, span.end) is some(piece) {
    @pieces[piece].absorb(Patch.of_run(span, regrown, permits))
    :piece(piece)
  } else if span.end - span.start == 1 and permits.size <= 1 {
    has_regrown = regrown > 0
    :speck(Speck { row: span.row, column: span.start, has_regrown, permit: permits.first() })
  } else {
    @pieces.push(Patch.of_run(span, regrown, permits))
    :piece(@pieces.size - 1)
  }

  @current.push(Run { left: span.start, right: span.end, owner })
}

fn Run.renumber(edit self, offset: Size) {
  if @owner is :piece(piece) { @owner = :piece(offset + piece) }
}

// Adds a run from the first row of a later stripe.
fn Linker.add_top_run(edit self, take run: Run) {
  if @join_neighbours(run.left, run.right) is some(piece) {
    _ = @joined.union(piece, run.piece(edit @pieces))
  }

  @current.push(run)
}

// Adds what a later stripe's linker found.
pub fn Linker.append(edit self, take later: Linker) {
  top_row = later.top_row else panic("the later linker is a stripe's")
  last_row = later.row
  later.step_down()
  if last_row == top_row { later.top = later.above.take() }

  offset = @pieces.size
  for at, root in later.joined.labels(later.pieces.size) {
    if root != at { _ = @joined.union(offset + root, offset + at) }
  }

  @pieces.append(later.pieces.take())
  @move_to(top_row)
  for edit run in later.top { run.renumber(offset) }
  for run in later.top { @add_top_run(run) }
  if last_row == top_row { return }

  // The later linker has already joined its first row to its second.
  @move_to(top_row + 2)
  @specks.append(later.specks)
  for edit run in later.above { run.renumber(offset) }
  (@row, @current) = (last_row, later.above.take())
}

pub fn Linker.finish(take self, kind: Kind) -> Group {
  @move_to(@row + 2)
  var others = List<Patch>(), positions = List<Size>()
  for at, piece in take @pieces {
    root = @joined.find(at)  // This is the earliest piece of the patch.
    positions.push(others.size)
    if root == at { others.push(piece) } else { others[positions[root]].absorb(piece) }
  }

  others.sort_by(patch => patch.first_cell())
  Group { kind, specks: @specks, others }
}
