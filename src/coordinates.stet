// Parses the text of a GeoJSON geometry's coordinates, which is known to be valid JSON. Anything
// unusual gives none, and is left to the JSON library, which can say what's wrong with it.
import ./grid { Coordinate, Point }
import ./polygons { Polygon }

const numeric = ascii_set("0123456789+-.eE")

type Parser { text: [u8], at: Size = 0 }

inline fn Parser.skip_blanks(edit self) {
  while @text.get(@at) is some(byte) and byte <= ' ' { @at += 1 }
}

inline fn Parser.eat(edit self, mark: u8) -> Bool {
  if @text.get(@at) != mark { return false }
  @at += 1
  true
}

inline fn Parser.eat_mark(edit self, mark: u8) -> Bool {
  @skip_blanks()
  @eat(mark)
}

inline fn Parser.number(edit self) -> [u8] {
  @skip_blanks()
  start = @at
  @at = @text.skip(start, numeric)
  @text[start..@at]
}

// Reads up to eight digits at once, and returns their value and how many there were.
inline fn Parser.digits(edit self) -> (Int, Size) {
  each_byte: u64 = 0x0101_0101_0101_0101
  bytes = @text[@at..].load_le64_padded()
  values = bytes -% each_byte * '0'
  count = ((values | (values +% each_byte * 118)) & (each_byte * 128)).trailing_zeros() / 8
  if count == 0 { return (0, 0) }
  @at += count

  // With zeros in front of them, neighbours are joined into pairs, fours and then all eight.
  ones = values <<% (64 - 8 * count)
  pairs = (ones *% 10 +% (ones >> 8)) & 0x00ff_00ff_00ff_00ff
  fours = (pairs *% 100 +% (pairs >> 16)) & 0x0000_ffff_0000_ffff
  (Int((fours *% 10_000 +% (fours >> 32)) & 0xffff_ffff), count)
}

const micrometres_in_last_place = [1_000_000, 100_000, 10_000, 1000, 100, 10, 1]

// A short decimal is a whole number of micrometres, which is what rounding its float would give.
inline fn Parser.coordinate(edit self) -> Coordinate? {
  @skip_blanks()
  start = @at
  sign = if @eat('-') { -1 } else { 1 }
  (whole, whole_digits) = @digits()
  (fraction, places) = if @eat('.') { @digits() } else { (0, 0) }
  if whole_digits > 0 and places <= 6 and not (@text.get(@at) is some(byte) and numeric.has(byte)) {
    return sign * (whole * grid.per_metre + fraction * micrometres_in_last_place[places])
  }

  @at = start
  grid.from_metres(try @number().to_float())
}

// Any numbers after the first two, such as a height, aren't used.
inline fn Parser.point(edit self) -> Point? {
  if not @eat_mark('[') { return none }
  east = try @coordinate()
  if not @eat_mark(',') { return none }
  north = try @coordinate()
  while @eat_mark(',') { _ = @number() }
  if @eat_mark(']') { Point { east, north } } else { none }
}

// A list of one item or more.
inline fn Parser.list<T: Owned>(edit self, item: fn(edit Parser) -> T?) -> List<T>? {
  if not @eat_mark('[') { return none }
  var items: List<T> = [try item(edit self)]
  while @eat_mark(',') { items.push(try item(edit self)) }
  if @eat_mark(']') { items } else { none }
}

fn Parser.ring(edit self) -> List<Point>? {
  var points = try @list(Parser.point)
  if points.size < 4 or points.pop() != points.first() { return none }
  points.shrink_to_fit()
  points
}

fn Parser.polygon(edit self) -> Polygon? { Polygon { rings: try @list(Parser.ring) } }

pub fn polygon(text: [u8]) -> Polygon? {
  var parser = Parser { text }
  parser.polygon()
}

pub fn multi_polygon(text: [u8]) -> List<Polygon>? {
  var parser = Parser { text }
  parser.list(Parser.polygon)
}
