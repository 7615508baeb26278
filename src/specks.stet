// Noisy grids give millions of patches of one cell, so each of those is packed into a few bytes.
import leb128

// A patch of one cell, which at most one permit touched.
pub data Speck { row: Size, column: Size, has_regrown: Bool, permit: Size? }

// Specks in reading order. Each is written as its rows below the last one, shifted left to make
// room for two flags, and then its column and any permit.
pub type Specks { pub readonly size: Size = 0, bytes: List<u8> = [], last_row: Size = 0 }

const regrown_flag: u64 = 1
const permit_flag: u64 = 2

pub fn Specks.new() -> Specks { Specks {} }

pub inline fn Specks.push(edit self, speck: Speck) {
  flags = u64(speck.has_regrown) * regrown_flag + u64(speck.permit is not none) * permit_flag
  leb128.put(edit @bytes, (u64(speck.row - @last_row) << 2) | flags)
  leb128.put(edit @bytes, u64(speck.column))
  if speck.permit is some(permit) { leb128.put(edit @bytes, u64(permit)) }
  @last_row = speck.row
  @size += 1
}

// Where a reader has got to.
pub data Position { at: Int = 0, row: Size = 0 }

inline fn Specks.read_number(self, edit at: Int) -> u64 {
  leb128.read(@bytes, edit at) else panic("a speck is written whole")
}

pub inline fn Specks.next(self, edit position: Position) -> Speck? {
  if position.at == @bytes.size { return none }
  step = @read_number(edit position.at)
  position.row += Size(step >> 2)
  column = Size(@read_number(edit position.at))
  permit = if step & permit_flag != 0 { Size(@read_number(edit position.at)) } else { none }
  Speck { row: position.row, column, has_regrown: step & regrown_flag != 0, permit }
}

pub fn Specks.append(edit self, later: Specks) {
  var position = Position {}
  @push(later.next(edit position) else return)
  @bytes.extend(later.bytes[position.at..])
  @size += later.size - 1
  @last_row = later.last_row
}
