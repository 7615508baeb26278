// A zone's patches. Two cells are in one patch if they meet at a side or a corner, and their losses
// are of the same Kind.
import ./categories { Category }
import ./regions { Span }
import ./specks { Position, Speck, Specks }
import ./tallies { Bounds }

pub data Kind { first_cleared: Size, last_intact: Size, is_repeat: Bool, category: Category }

pub fn Kind.order(self) -> (Int, Int, Bool, Int) {
  (@first_cleared, @last_intact, @is_repeat, Int(@category))
}

pub data Patch {
  first_column: Size,  // That of its westernmost cell in its top row.
  cells: Size,
  bounds: Bounds,
  regrown: Size,        // How many of the cells later became standing again.
  permits: List<Size>,  // Those that covered any of it between the two sightings, in order.
}

pub inline fn Patch.of_run(span: Span, regrown: Size, take permits: List<Size>) -> Patch {
  cells = span.end - span.start
  Patch { first_column: span.start, cells, bounds: Bounds.of(span), regrown, permits }
}

pub inline fn Patch.of_speck(speck: Speck) -> Patch {
  span = Span { row: speck.row, start: speck.column, end: speck.column + 1 }
  permits: List<Size> = if speck.permit is some(permit) { [permit] } else { [] }
  Patch.of_run(span, Int(speck.has_regrown), permits)
}

pub fn Patch.first_cell(self) -> (Size, Size) { (@bounds.top, @first_column) }

pub fn Patch.absorb(edit self, other: Patch) {
  if other.first_cell() < @first_cell() { @first_column = other.first_column }
  @cells += other.cells
  @bounds = @bounds.join(other.bounds)
  @regrown += other.regrown
  for permit in other.permits {
    at = @permits.partition_point(known => known < permit)
    if @permits.get(at) != permit { @permits.insert(at, permit) }
  }
}

// The patches of one kind. Both lists are in the reading order of the patches' first cells.
pub data Group { kind: Kind, specks: Specks, others: List<Patch> }

pub fn Group.size(self) -> Size { @specks.size + @others.size }

pub fn Group.cells(self) -> Size { @specks.size + @others.sum(patch => patch.cells) }

// Some of a group's patches, unpacked, each with its number in the zone's full list.
pub data Section { kind: Kind, patches: List<(Size, Patch)> }

// The sum of the patches of one loss and category that are too small to list.
pub data Small { is_repeat: Bool, category: Category, cells: Size, regrown: Size, bounds: Bounds }

// Some rows of a zone's table of patches. The small ones come last.
pub data Excerpt { sections: List<Section> = [], small: List<Small> = [] }

// Where a reader has got to in one group.
data Bookmark { done: Size = 0, speck: Position = Position {}, other: Size = 0 }

inline fn Bookmark.unpack(edit self, group: Group) -> Patch {
  @done += 1
  var after = @speck
  if group.specks.next(edit after) is some(speck)
      and (group.others.get(@other) is not some(rival)
        or (speck.row, speck.column) < rival.first_cell()) {
    @speck = after
    return Patch.of_speck(speck)
  }

  @other += 1
  group.others[@other - 1]
}

// Where a reader has got to in a zone's groups.
pub type Cursor {
  group: Size = 0,
  bookmark: Bookmark = Bookmark {},
  number: Size = 0,         // That of the last patch, whether or not it was listed.
  small: List<Small> = [],  // The rows that are still to come, in their order.
}

pub fn Cursor.new() -> Cursor { Cursor {} }

fn Cursor.leave_out(edit self, kind: Kind, patch: Patch) {
  Kind { is_repeat, category, .. } = kind
  Patch { cells, regrown, bounds, .. } = patch
  if edit @small.first_where(it => it.is_repeat == is_repeat and it.category == category)
      is some(sum) {
    sum.cells += cells
    sum.regrown += regrown
    sum.bounds = sum.bounds.join(bounds)
  } else {
    @small.push(Small { is_repeat, category, cells, regrown, bounds })
    @small.sort_by(it => (it.is_repeat, Int(it.category)))
  }
}

// Returns the next `count` rows, or as many as are left.
pub fn Cursor.advance(edit self, groups: [Group], list_from_cells: Size, count: Size) -> Excerpt {
  var excerpt = Excerpt {}, left = count
  while left > 0 and groups.get(@group) is some(group) {
    var patches = List<(Size, Patch)>()
    patches.reserve(min(left, group.size() - @bookmark.done))
    while patches.size < left and @bookmark.done < group.size() {
      patch = @bookmark.unpack(group)
      @number += 1
      if patch.cells < list_from_cells {
        @leave_out(group.kind, patch)
      } else {
        patches.push((@number, patch))
      }
    }

    left -= patches.size
    if not patches.is_empty() { excerpt.sections.push(Section { kind: group.kind, patches }) }
    if @bookmark.done == group.size() { (@group, @bookmark) = (@group + 1, Bookmark {}) }
  }

  for _ in 0..min(left, @small.size) { excerpt.small.push(@small.remove(0)) }
  excerpt
}

pub fn Cursor.is_at_end(self, groups: [Group]) -> Bool {
  @group == groups.size and @small.is_empty()
}
