// Reads a band of a survey: a few rows, from the zones' first word in them to their last.
import ./regions { Rows, Span }
import ./sightings { Legend, Plane, Sighted }

// A band's words are numbered in reading order, from 0.
pub data Band { rows: Rows, first_word: Size, words: Size } where words > 0

pub fn Band.size(self) -> Size { @rows.size() * @words }

// The band's number for a word of one of the grid's rows.
pub inline fn Band.word_at(self, row: Size, word: Size) -> Size {
  (row - @rows.first) * @words + word - @first_word
}

// Visits each of the band's words that a span reaches, with the span's cells in it.
pub inline fn Band.each_word(self, spans: [Span], visit: fn(Size, u64)) {
  for span in spans {
    (first, last) =
      (max(span.first_word(), @first_word), min(span.last_word(), @first_word + @words - 1))
    if first > last { continue }
    start = @word_at(span.row, first)
    visit(start, span.mask(first))
    for word in start + 1..start + last - first { visit(word, u64.max_value()) }
    if last > first { visit(start + last - first, span.mask(last)) }
  }
}

// The row and column of a word's first cell.
pub inline fn Band.first_cell(self, word: Size) -> (Size, Size) {
  (@rows.first + word / @words, (@first_word + word % @words) * 64)
}

// A band of about this many cells is worth a read, and still fits in a core's cache.
const band_cells = 1 << 17

pub fn rows_for(columns: Size) -> Size {
  require columns > 0

  band_cells.ceil_div(columns.round_up(64))
}

// One of the grids, by its survey's position.
pub type Source = vegetation(Size) | cloud(Size)

// A read costs about as much as copying this many bytes.
const read_cost = 6000

// Each buffer is laid out like the file, from the band's first cell.
pub type Reader { columns: Size, most_words: Size, vegetation: List<u8>, cloud: List<u8> }

pub fn Reader.new(columns: Size, rows: Size) -> Reader {
  size = rows * columns + 64  // The last row's last word may run past the row's end.
  Reader {
    columns,
    most_words: rows * sightings.words_for(columns),
    vegetation: List.filled(size, u8(0)),
    cloud: List.filled(size, u8(0)),
  }
}

// A plane gets room for the largest band at once, since growing would leave it twice that.
fn Reader.resize(self, edit plane: Plane, size: Size) {
  claim plane.size == size

  plane.reserve_exact(@most_words - plane.size)
  plane.truncate(size)
  plane.grow_to(size, 0)
}

spec fn are_apart(sighted: Sighted, words: Int) -> Bool {
  words <= sighted.intact.size == sighted.cleared.size
    and every word in 0..words { sighted.intact[word] & sighted.cleared[word] == 0 }
}

// The bits past the end of a row come from whatever follows it. They're in no zone.
pub fn Reader.sight<E>(
  edit self,
  band: Band,
  survey: Size,
  legend: Legend,
  read: fn(Source, Size, edit [u8]) fails E,
  edit sighted: Sighted,
) {
  claim if succeeds { sighted.is_sound(band.size()) }

  @resize(edit sighted.intact, band.size())
  @resize(edit sighted.cleared, band.size())
  left = band.first_word * 64
  width = min(band.words * 64, @columns - left)
  rows_at_once = if @columns - width > read_cost { 1 } else { band.rows.size() }
  spec var done = 0
  for first in 0..band.rows.size() by rows_at_once {
    invariant done == first * band.words and are_apart(sighted, done)

    at = (band.rows.first + first) * @columns + left
    size = (rows_at_once - 1) * @columns + width
    read(:vegetation(survey), at, edit @vegetation[..size])
    read(:cloud(survey), at, edit @cloud[..size])
    for row in 0..rows_at_once {
      invariant done == (first + row) * band.words and are_apart(sighted, done)

      (start, end) = (row * @columns, row * @columns + band.words * 64)
      sightings.sight_words(
        @vegetation[start..end],
        @cloud[start..end],
        legend,
        edit sighted.intact.chunk(first + row, band.words),
        edit sighted.cleared.chunk(first + row, band.words),
      )
      spec done += band.words
    }
  }
}
