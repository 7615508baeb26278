// Joins runs of lost cells, of one zone and one kind, into patches.
import graph
import ./patches { Group, Kind, Patch }
import ./regions { Span }
import ./specks { Speck, Specks }

// A single cell is a speck until something touches it. Any other run belongs to a piece.
type Owner = speck(entry: Size) | piece(Size)
data Run { left: Size, right: Size, owner: Owner }

// What has been found so far. A run that touches nothing before it starts a piece, and pieces that
// turn out to meet further down are joined at the end.
type Found {
  specks: Specks,
  pieces: List<Patch> = [],
  joined: graph.UnionFind = graph.UnionFind.new(),
}

// The run's piece, which is made now if the run was a speck.
fn Found.piece_of(edit self, edit run: Run, row: Size) -> Size {
  match run.owner {
    :piece(piece) => piece
    :speck(entry) => {
      run.owner = :piece(@pieces.size)
      @pieces.push(Patch.of_speck(@specks.remove(entry, row)))
      @pieces.size - 1
    }
  }
}

// Takes the runs of a stripe, or of several, in reading order.
pub type Linker {
  row: Size,
  current: List<Run> = [],  // The runs of that row.
  above: List<Run> = [],    // Those of the row before it.
  passed: Size = 0,         // How many of `above` are too far west for any later run to touch.
  found: Found,
  top_row: Size,
  top: List<Run> = [],  // The first row's runs may touch the stripe before, so they're kept.
}

fn Linker.new(top_row: Size) -> Linker {
  Linker { row: top_row, found: Found { specks: Specks.new(top_row) }, top_row }
}

inline fn Linker.move_to(edit self, row: Size) {
  require row > @row

  if @row == @top_row + 1 { @top = @above.take() }
  if @row == @top_row and row > @row + 1 { @top = @current.take() }
  swap(edit @above, edit @current)
  @current.clear()
  @passed = if row == @row + 1 { 0 } else { @above.size }
  @row = row
}

// Whether the current row's next run touches any before it.
inline fn Linker.is_touched(edit self, left: Size, right: Size) -> Bool {
  while @passed < @above.size and @above[@passed].right < left { @passed += 1 }
  @current.last()?.right == left or @above.get(@passed) is some(run) and run.left <= right
}

// Joins all that such a run touches, and returns one of those pieces.
fn Linker.join_neighbours(edit self, left: Size, right: Size) -> Size {
  var piece: Size? = none
  if @current.last()?.right == left {
    piece = @found.piece_of(edit @current[@current.size - 1], @row)
  }

  for edit neighbour in @above[@passed..] {
    if neighbour.left > right { break }
    other = @found.piece_of(edit neighbour, @row - 1)
    if piece is not some(own) {
      piece = other
    } else if own != other {
      _ = @found.joined.union(own, other)
    }
  }

  piece else panic("the run touches another")
}

fn Linker.add_to_piece(edit self, take run: Patch, is_touched: Bool) -> Size {
  if not is_touched {
    @found.pieces.push(run)
    return @found.pieces.size - 1
  }

  piece = @join_neighbours(run.bounds.left, run.bounds.right)
  @found.pieces[piece].absorb(run)
  piece
}

// `regrown` is how many of the run's cells became standing again.
pub inline fn Linker.add(edit self, span: Span, regrown: Size, permits: [Size]) {
  if span.row != @row { @move_to(span.row) }
  is_touched = @is_touched(span.start, span.end)
  owner: Owner = if not is_touched and span.end - span.start == 1 and permits.size <= 1 {
    has_regrown = regrown > 0
    :speck(@found.specks.push(Speck {
      row: span.row,
      column: span.start,
      has_regrown,
      permit: permits.first(),
    }))
  } else {
    :piece(@add_to_piece(Patch.of_run(span, regrown, permits), is_touched))
  }

  @current.push(Run { left: span.start, right: span.end, owner })
}

// Adds what was found in a later stripe.
fn Linker.append(edit self, take later: Linker) {
  (first_entry, first_piece) = (@found.specks.append(later.found.specks), @found.pieces.size)
  for at, root in later.found.joined.labels(later.found.pieces.size) {
    if root != at {
      _ = @found.joined.union(first_piece + root, first_piece + at)
    }
  }

  @found.pieces.append(later.found.pieces.take())
  top = match later.row - later.top_row {
    0 => later.current[..]
    1 => later.above[..]
    else => later.top[..]
  }

  if later.top_row != @row { @move_to(later.top_row) }
  for run in top {
    var moved = run.moved(first_entry, first_piece)
    if @is_touched(run.left, run.right) {
      piece = @join_neighbours(run.left, run.right)
      _ = @found.joined.union(piece, @found.piece_of(edit moved, @row))
    }

    @current.push(moved)
  }

  if later.row != @row {
    @move_to(later.row)
    @current = later.current.map(run => run.moved(first_entry, first_piece))
  }
}

fn Run.moved(self, first_entry: Size, first_piece: Size) -> Run {
  owner: Owner = match @owner {
    :speck(entry) => :speck(first_entry + entry)
    :piece(piece) => :piece(first_piece + piece)
  }

  Run { ..self, owner }
}

fn Linker.finish(take self, kind: Kind) -> Group {
  Found { specks, pieces, joined } = take @found
  var others = List<Patch>(), positions = List<Size>()
  roots = joined.labels(pieces.size)  // Each is the earliest piece of its patch.
  for at, piece in take pieces {
    positions.push(others.size)
    if roots[at] == at { others.push(piece) } else { others[positions[roots[at]]].absorb(piece) }
  }

  others.sort_by(patch => patch.first_cell())
  Group { kind, specks, others }
}

// A zone's linkers, one for each kind of loss that it has had.
pub type Linkers {
  top_row: Size,
  all: List<(Kind, Linker)> = [],
  places: List<List<u32>> = [],  // By the later survey and then `slot`, counting from 1.
}

pub fn Linkers.new(top_row: Size) -> Linkers { Linkers { top_row } }

// Tells apart the kinds that share a later survey. The usual kinds have low numbers.
inline fn slot(kind: Kind) -> Size {
  ((kind.first_cleared - kind.last_intact - 1) * 2 + Int(kind.is_repeat)) * 4 + Int(kind.category)
}

fn Linkers.add_kind(edit self, kind: Kind) -> u32 {
  @all.push((kind, Linker.new(@top_row)))
  @places.grow_to(kind.first_cleared + 1, [])
  @places[kind.first_cleared].grow_to(slot(kind) + 1, 0)
  @places[kind.first_cleared][slot(kind)] = u32(@all.size)
  u32(@all.size)
}

pub inline fn Linkers.of(edit self, kind: Kind) -> edit Linker {
  var place = @places.get(kind.first_cleared)?.get(slot(kind)) else 0
  if place == 0 { place = @add_kind(kind) }
  @all[place - 1].1
}

pub fn Linkers.append(edit self, take later: Linkers) {
  for (kind, linker) in take later.all { @of(kind).append(linker) }
}

// Returns the groups in the order of their kinds.
pub fn Linkers.finish(take self) -> List<Group> {
  var groups = List<Group>()
  for (kind, linker) in take @all { groups.push(linker.finish(kind)) }
  groups.sorted_by(group => group.kind.order())
}
