// Reads a band of a survey: a few rows, from the zones' first word in them to their last.
import ./regions { Region, Rows, spans_have }
import ./sightings { Legend, Plane, Sighted }
import ./stories { Look }

part proofs/bands

// A band's words are numbered in reading order, from 0.
pub data Band { rows: Rows, first_word: Size, words: Size } where words > 0

pub fn Band.size(self) -> Size { @rows.size() * @words }

// The word that has a cell of the band. The cell's bit is `column % 64`.
pub spec fn Band.word_of(self, row: Int, column: Int) -> Int {
  (row - @rows.first) * @words + column / 64 - @first_word
}

// These two say which cell of the grid a bit of the band stands for.
pub spec fn Band.row_of(self, word: Int) -> Int {
  opaque

  claim if 0 <= word < @rows.size() * @words { @rows.first <= result < @rows.end }

  @rows.first + word / @words
}

pub spec fn Band.column_of(self, word: Int, cell: Int) -> Int { 64 * @place_in_row(word) + cell }

pub spec fn Band.place_in_row(self, word: Int) -> Int {
  opaque

  claim if 0 <= word { @first_word <= result < @first_word + @words }

  @first_word + word % @words
}

// The band's number for a word of one of the grid's rows.
pub inline fn Band.word_at(self, row: Size, word: Size) -> Size {
  proved require @rows.first <= row < @rows.end and @first_word <= word < @first_word + @words
  claim result < @rows.size() * @words and result == @word_of(row, 64 * word)
  claim every other in 0..@rows.size() * @words {
    (other == result) == (@row_of(other) == row and @place_in_row(other) == word)
  }

  (row - @rows.first) * @words + word - @first_word
}

// Some of the cells of one of a band's words.
pub data Piece { word: Size, cells: u64 }

pub spec fn cells_in(pieces: [Piece], word: Int) -> u64 {
  last = pieces.last() else return 0
  cells_in(pieces[..pieces.size - 1], word) | if last.word == word { last.cells } else { 0 }
}

// The region's cells in the band, in reading order. A word may have several pieces.
pub fn Band.pieces(self, region: Region) -> List<Piece> {
  spec size = @rows.size() * @words
  claim every word in 0..size {
    every cell in 0..64 {
      has_bit(cells_in(result, word), cell) == region.has(@row_of(word), @column_of(word, cell))
    }
  }

  spans = region.in_rows(@rows)
  var pieces = List<Piece>()
  for at, span in spans {
    invariant every word in 0..size {
      every cell in 0..64 {
        has_bit(cells_in(pieces, word), cell)
          == spans_have(spans[..at], @row_of(word), @column_of(word, cell))
      }
    }

    spec before = pieces
    first = max(span.first_word(), @first_word)
    for place in first..min(span.last_word() + 1, @first_word + @words) {
      invariant every word in 0..size {
        every cell in 0..64 {
          has_bit(cells_in(pieces, word), cell)
            == (has_bit(cells_in(before, word), cell)
              or @place_in_row(word) < place and span.has(@row_of(word), @column_of(word, cell)))
        }
      }

      pieces.push(Piece { word: @word_at(span.row, place), cells: span.mask(place) })
    }
  }

  pieces
}

// Adds the region's cells to a plane of the band.
pub fn Band.paint(self, region: Region, edit plane: [u64]) {
  proved require plane.size == @rows.size() * @words
  claim every word in 0..plane.size {
    every cell in 0..64 {
      has_bit(plane[word], cell)
        == (has_bit((old plane)[word], cell) or region.has(@row_of(word), @column_of(word, cell)))
    }
  }

  pieces = @pieces(region)
  for at, piece in pieces {
    invariant every word in 0..plane.size {
      plane[word] == (old plane)[word] | cells_in(pieces[..at], word)
    }

    plane[piece.word] |= piece.cells
  }
}

// The row and column of a word's first cell.
pub inline fn Band.first_cell(self, word: Size) -> (Size, Size) {
  claim result.0 == @row_of(word) and result.1 == @column_of(word, 0)

  (@rows.first + word / @words, (@first_word + word % @words) * 64)
}

// A band of about this many cells is worth a read, and still fits in a core's cache.
const band_cells = 1 << 17

pub fn rows_for(columns: Size) -> Size {
  require columns > 0

  band_cells.ceil_div(columns.round_up(64))
}

// One of the grids, by its survey's position.
pub type Source = vegetation(Size) | cloud(Size)

// A read costs about as much as copying this many bytes.
const read_cost = 6000

// Each buffer is laid out like the file, from the band's first cell.
pub type Reader {
  pub readonly columns: Size,
  most_words: Size,
  vegetation: List<u8>,
  cloud: List<u8>,
}

pub fn Reader.new(columns: Size, rows: Size) -> Reader {
  claim result.columns == columns

  size = rows * columns + 64  // The last row's last word may run past the row's end.
  Reader {
    columns,
    most_words: rows * sightings.words_for(columns),
    vegetation: List.filled(size, u8(0)),
    cloud: List.filled(size, u8(0)),
  }
}

// A plane gets room for the largest band at once, since growing would leave it twice that.
fn Reader.resize(self, edit plane: Plane, size: Size) {
  claim plane.size == size

  plane.reserve_exact(@most_words - plane.size)
  plane.truncate(size)
  plane.grow_to(size, 0)
}

// The bytes of each survey's two grids.
pub spec data Files { vegetation: List<List<u8>>, cloud: List<List<u8>> }

pub spec fn Files.bytes(self, source: Source) -> [u8] {
  match source {
    :vegetation(survey) => @vegetation.get(survey) else []
    :cloud(survey) => @cloud.get(survey) else []
  }
}

// What a survey saw of the cell that's at this position in its files.
pub spec fn Files.look(self, survey: Int, legend: Legend, at: Int) -> Look {
  (vegetation, cloud) = (@vegetation.get(survey) else [], @cloud.get(survey) else [])
  legend.look(vegetation.get(at) else 0, cloud.get(at) else 1)
}

// Every read goes through here, so that claims can name the bytes that it gave.
inline fn fetch<E>(
  source: Source,
  at: Size,
  edit into: [u8],
  read: fn(Source, Size, edit [u8]) fails E,
) {
  read(source, at, edit into)
}

// Each read so far gave what these files have there.
pub spec fn reads_match(files: Files) -> Bool {
  every fetch(source, at, into) returned _ { appears_at(files.bytes(source), into, at) }
}

// In each of the band's rows above `end`, each cell's bits say what its own bytes do.
pub spec fn Band.shows(
  self,
  sighted: Sighted,
  end: Int,
  columns: Int,
  files: Files,
  survey: Int,
  legend: Legend,
) -> Bool {
  every row in @rows.first..end {
    every column in 64 * @first_word..min(64 * (@first_word + @words), columns) {
      sighted.look(@word_of(row, column), column % 64)
        == files.look(survey, legend, row * columns + column)
    }
  }
}

spec fn are_exclusive(sighted: Sighted, words: Int) -> Bool {
  words <= sighted.intact.size == sighted.cleared.size
    and every word in 0..words { sighted.intact[word] & sighted.cleared[word] == 0 }
}

// The cells from this word on say what the bytes do.
spec fn shows_bytes(
  sighted: Sighted,
  word: Int,
  vegetation: [u8],
  cloud: [u8],
  legend: Legend,
) -> Bool {
  vegetation.size == cloud.size and every at in 0..vegetation.size {
    sighted.look(word + at / 64, at % 64) == legend.look(vegetation[at], cloud[at])
  }
}

spec fn start_alike(before: Sighted, sighted: Sighted, words: Int) -> Bool {
  before.intact.size == sighted.intact.size
    and before.cleared.size == sighted.cleared.size
    and words <= sighted.intact.size
    and words <= sighted.cleared.size
    and every word in 0..words {
      sighted.intact[word] == before.intact[word] and sighted.cleared[word] == before.cleared[word]
    }
}

// Fills `words` words of the planes, from `first` on.
inline fn sight_row(
  vegetation: [u8],
  cloud: [u8],
  legend: Legend,
  first: Size,
  words: Size,
  edit sighted: Sighted,
) {
  proved require are_exclusive(sighted, first)
  claim are_exclusive(sighted, first + words) and start_alike(old sighted, sighted, first)
  claim shows_bytes(sighted, first, vegetation, cloud, legend)

  sightings.sight_words(
    vegetation,
    cloud,
    legend,
    edit sighted.intact[first..first + words],
    edit sighted.cleared[first..first + words],
  )
}

// The bits past the end of a row come from whatever follows it. They're in no zone.
pub fn Reader.sight<E>(
  edit self,
  band: Band,
  survey: Size,
  legend: Legend,
  read: fn(Source, Size, edit [u8]) fails E,
  edit sighted: Sighted,
) {
  claim @columns == old @columns
  claim if succeeds { sighted.is_sound(band.size()) }

  // Each bit of the band comes from its own cell's bytes, up to the last cell of each row.
  claim every files: Files {
    if succeeds and reads_match(files) {
      band.shows(sighted, band.rows.end, @columns, files, survey, legend)
    }
  }

  @resize(edit sighted.intact, band.size())
  @resize(edit sighted.cleared, band.size())
  left = band.first_word * 64
  width = min(band.words * 64, @columns - left)
  rows_at_once = if @columns - width > read_cost { 1 } else { band.rows.size() }
  var first = 0
  while first < band.rows.size() {
    invariant first <= band.rows.size()
      and (rows_at_once == 1 or first == 0 or first == band.rows.size())
    invariant are_exclusive(sighted, first * band.words)

    at = (band.rows.first + first) * @columns + left
    size = (rows_at_once - 1) * @columns + width
    fetch(:vegetation(survey), at, edit @vegetation[..size], read)
    fetch(:cloud(survey), at, edit @cloud[..size], read)

    for row in 0..rows_at_once {
      invariant are_exclusive(sighted, (first + row) * band.words)
      invariant every files: Files {
        if reads_match(files) {
          band.shows(sighted, band.rows.first + first + row, @columns, files, survey, legend)
        }
      }

      (start, end) = (row * @columns, row * @columns + band.words * 64)
      spec before = sighted
      sight_row(
        @vegetation[start..end],
        @cloud[start..end],
        legend,
        (first + row) * band.words,
        band.words,
        edit sighted,
      )
      prove every files: Files {
        if reads_match(files) {
          band.shows(sighted, band.rows.first + first + row + 1, @columns, files, survey, legend)
        }
      } by {
        row_is_shown(
          band,
          before,
          sighted,
          band.rows.first + first + row,
          @columns,
          files,
          survey,
          legend,
          @vegetation[start..end],
          @cloud[start..end],
        )
      }
    }

    first += rows_at_once
  }
}
