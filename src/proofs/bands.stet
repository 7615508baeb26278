// Why a band's bits are those of its own cells.
part of bands

proof fn row_is_shown(
  band: Band,
  before: Sighted,
  sighted: Sighted,
  row: Int,
  columns: Int,
  files: Files,
  survey: Size,
  legend: Legend,
  vegetation: [u8],
  cloud: [u8],
) {
  spec first = (row - band.rows.first) * band.words
  spec left = 64 * band.first_word

  require row >= band.rows.first, vegetation.size == 64 * band.words
  require band.shows(before, row, columns, files, survey, legend),
    start_alike(before, sighted, first)
  require shows_bytes(sighted, first, vegetation, cloud, legend)
  require every k in 0..min(64 * band.words, columns - left) {
    files.bytes(:vegetation(survey)).get(row * columns + left + k) == vegetation[k]
      and files.bytes(:cloud(survey)).get(row * columns + left + k) == cloud[k]
  }

  claim band.shows(sighted, row + 1, columns, files, survey, legend)

  prove every column in left..min(left + 64 * band.words, columns) {
    sighted.look(band.word_of(row, column), column % 64)
      == files.look(survey, legend, row * columns + column)
  }
}
