// Noisy grids give millions of patches of one cell, so each of those is packed into a few bytes.
import leb128

// A patch of one cell, which at most one permit touched.
pub data Speck { row: Size, column: Size, has_regrown: Bool, permit: Size? }

// Specks in reading order. Each entry is its rows below the last one, shifted left to make room for
// three flags, and then its column and any permit.
pub type Specks {
  pub readonly size: Size = 0,
  bytes: List<u8> = [],
  first_row: Size,  // The row that the first entry counts from.
  last_row: Size,
}

const regrown_flag: u64 = 1
const permit_flag: u64 = 2
const removed_flag: u64 = 4

pub fn Specks.new(first_row: Size) -> Specks { Specks { first_row, last_row: first_row } }

// Returns where the speck's entry starts.
pub inline fn Specks.push(edit self, speck: Speck) -> Size {
  start = @bytes.size
  flags = u64(speck.has_regrown) * regrown_flag + u64(speck.permit is not none) * permit_flag
  leb128.put(edit @bytes, (u64(speck.row - @last_row) << 3) | flags)
  leb128.put(edit @bytes, u64(speck.column))
  if speck.permit is some(permit) { leb128.put(edit @bytes, u64(permit)) }
  @last_row = speck.row
  @size += 1
  start
}

// Where a reader has got to. `rows` are counted from the first row.
pub data Position { at: Int = 0, rows: Size = 0 }

inline fn Specks.read_number(self, edit at: Int) -> u64 {
  leb128.read(@bytes, edit at) else panic("an entry is written whole")
}

// Also returns whether the speck has been removed.
inline fn Specks.read_entry(self, edit position: Position) -> (Speck, Bool) {
  step = @read_number(edit position.at)
  position.rows += Size(step >> 3)
  column = Size(@read_number(edit position.at))
  permit = if step & permit_flag != 0 { Size(@read_number(edit position.at)) } else { none }
  has_regrown = step & regrown_flag != 0
  (Speck { row: @first_row + position.rows, column, has_regrown, permit }, step & removed_flag != 0)
}

pub inline fn Specks.next(self, edit position: Position) -> Speck? {
  while position.at < @bytes.size {
    (speck, is_removed) = @read_entry(edit position)
    if not is_removed { return speck }
  }

  none
}

// An entry doesn't know its own row, so the caller has to. Other entries stay where they are.
pub fn Specks.remove(edit self, start: Size, row: Size) -> Speck {
  var position = Position { at: start }
  (speck, false) = @read_entry(edit position) else panic("a speck is only removed once")
  @bytes[start] |= u8(removed_flag)
  @size -= 1
  Speck { ..speck, row }
}

// Returns how far the later entries have moved.
pub fn Specks.append(edit self, later: Specks) -> Size {
  // A removed speck leads to the row that the later ones count from.
  bridge = @push(Speck { row: later.first_row, column: 0, has_regrown: false, permit: none })
  _ = @remove(bridge, later.first_row)
  offset = @bytes.size
  @bytes.extend(later.bytes)
  @size += later.size
  @last_row = later.last_row
  offset
}
