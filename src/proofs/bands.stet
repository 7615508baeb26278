// Why a band's bits are those of its own cells.
part of bands

spec fn Files.hold(self, survey: Size, at: Int, vegetation: [u8], cloud: [u8]) -> Bool {
  appears_at(@bytes(:vegetation(survey)), vegetation, at)
    and appears_at(@bytes(:cloud(survey)), cloud, at)
}

proof fn part_is_held(
  files: Files,
  survey: Size,
  at: Int,
  vegetation: [u8],
  cloud: [u8],
  size: Int,
  start: Int,
  width: Int,
  padded: Int,
) {
  require 0 <= start,
    start + width <= size <= min(vegetation.size, cloud.size),
    width <= padded,
    0 <= padded
  require start + padded <= min(vegetation.size, cloud.size), 0 <= size
  require files.hold(survey, at, vegetation[..size], cloud[..size])
  claim every k in 0..width {
    files.bytes(:vegetation(survey)).get(at + start + k) == vegetation[start..start + padded][k]
      and files.bytes(:cloud(survey)).get(at + start + k) == cloud[start..start + padded][k]
  }
}

proof fn row_is_shown(
  band: Band,
  before: Sighted,
  sighted: Sighted,
  row: Int,
  columns: Int,
  files: Files,
  survey: Size,
  legend: Legend,
  vegetation: [u8],
  cloud: [u8],
) {
  spec first = (row - band.rows.first) * band.words
  spec left = 64 * band.first_word

  require row >= band.rows.first, vegetation.size == 64 * band.words
  require band.shows(before, row, columns, files, survey, legend),
    start_alike(before, sighted, first)
  require shows_bytes(sighted, first, vegetation, cloud, legend)
  require every k in 0..min(64 * band.words, columns - left) {
    files.bytes(:vegetation(survey)).get(row * columns + left + k) == vegetation[k]
      and files.bytes(:cloud(survey)).get(row * columns + left + k) == cloud[k]
  }

  claim band.shows(sighted, row + 1, columns, files, survey, legend)

  prove every above in band.rows.first..row {
    every column in left..left + 64 * band.words { 0 <= band.word_of(above, column) < first }
  }

  prove band.shows(sighted, row, columns, files, survey, legend)
  prove every column in left..min(left + 64 * band.words, columns) {
    sighted.look(band.word_of(row, column), column % 64)
      == files.look(survey, legend, row * columns + column)
  } by {
    prove sighted.look(first + (column - left) / 64, (column - left) % 64)
      == legend.look(vegetation[column - left], cloud[column - left])
  }
}

pub proof fn words_are_numbered(band: Band, row: Int, place: Int, word: Int) {
  require band.rows.first <= row < band.rows.end,
    band.first_word <= place < band.first_word + band.words,
    0 <= word
  claim 0 <= band.word_of(row, 64 * place) < band.rows.size() * band.words
  claim (word == band.word_of(row, 64 * place))
    == (band.row_of(word) == row and band.place_in_row(word) == place)

  unfold band.row_of(word)
  unfold band.place_in_row(word)
}
