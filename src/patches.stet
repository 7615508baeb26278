// A zone's patches. Two cells are in one patch if they meet at a side or a corner, and their losses
// are of the same Kind.
import ./categories { Category }
import ./regions { Span }
import ./specks { Position, Speck, Specks }
import ./tallies { Bounds }

pub data Kind { first_cleared: Size, last_intact: Size, is_repeat: Bool, category: Category }

pub fn Kind.order(self) -> (Int, Int, Bool, Int) {
  (@first_cleared, @last_intact, @is_repeat, Int(@category))
}

pub data Patch {
  first_column: Size,  // That of its westernmost cell in its top row.
  cells: Size,
  bounds: Bounds,
  regrown: Size,        // How many of the cells later became standing again.
  permits: List<Size>,  // Those that covered any of it between the two sightings, in order.
}

pub inline fn Patch.of_run(span: Span, regrown: Size, take permits: List<Size>) -> Patch {
  cells = span.end - span.start
  Patch { first_column: span.start, cells, bounds: Bounds.of(span), regrown, permits }
}

pub inline fn Patch.of_speck(speck: Speck) -> Patch {
  span = Span { row: speck.row, start: speck.column, end: speck.column + 1 }
  permits: List<Size> = if speck.permit is some(permit) { [permit] } else { [] }
  Patch.of_run(span, Int(speck.has_regrown), permits)
}

pub fn Patch.first_cell(self) -> (Size, Size) { (@bounds.top, @first_column) }

pub fn Patch.absorb(edit self, other: Patch) {
  if other.first_cell() < @first_cell() { @first_column = other.first_column }
  @cells += other.cells
  @bounds = @bounds.join(other.bounds)
  @regrown += other.regrown
  for permit in other.permits {
    at = @permits.partition_point(known => known < permit)
    if @permits.get(at) != permit { @permits.insert(at, permit) }
  }
}

// The patches of one kind. Both lists are in the reading order of the patches' first cells.
pub data Group { kind: Kind, specks: Specks, others: List<Patch> }

pub fn Group.size(self) -> Size { @specks.size + @others.size }

pub fn Group.cells(self) -> Size { @specks.size + @others.sum(patch => patch.cells) }

// Some of a group's patches, unpacked.
pub data Section { kind: Kind, patches: List<Patch> }

// Where a reader has got to in a zone's groups.
pub data Cursor { group: Size = 0, done: Size = 0, speck: Position = Position {}, other: Size = 0 }

fn Cursor.unpack(edit self, group: Group, count: Size) -> List<Patch> {
  List.filled_by(count, _ => {
    var after = @speck
    if group.specks.next(edit after) is some(speck)
        and (group.others.get(@other) is not some(rival)
          or (speck.row, speck.column) < rival.first_cell()) {
      @speck = after
      return Patch.of_speck(speck)
    }

    @other += 1
    group.others[@other - 1]
  })
}

// Returns the next `count` patches, or as many as are left.
pub fn Cursor.advance(edit self, groups: [Group], count: Size) -> List<Section> {
  var sections = List<Section>(), left = count
  while left > 0 and groups.get(@group) is some(group) {
    size = min(left, group.size() - @done)
    sections.push(Section { kind: group.kind, patches: @unpack(group, size) })
    left -= size
    @done += size
    if @done == group.size() { self = Cursor { group: @group + 1 } }
  }

  sections
}

pub fn Cursor.is_at_end(self, groups: [Group]) -> Bool { @group == groups.size }
