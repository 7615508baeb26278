import sim

test "a band has its own cells, whether its rows are read together or apart" (_seed: u64) {
  columns = sim.one_of([1, 64, 100, read_cost + 64, read_cost + 200])
  first_word = Sim.below(sightings.words_for(columns))
  words = 1 + Sim.below(min(3, sightings.words_for(columns) - first_word))
  first = Sim.below(3)
  band = Band { rows: Rows { first, end: first + 1 + Sim.below(3) }, first_word, words }
  var reader = Reader.new(columns, 3), sighted = Sighted {}
  reader.sight(band, 0, Legend { intact_from: 3, no_data: none }, (source, at, edit into) => {
    expect at + into.size <= band.rows.end * columns
    period = if source is :cloud(_) { 3 } else { 7 }
    for k, edit cell in into { cell = u8((at + k) % period) }
  }, edit sighted)

  for word in 0..band.size() {
    left = (first_word + word % words) * 64
    for k in 0..min(64, columns - left) {
      at = (first + word / words) * columns + left + k
      expect ((sighted.intact[word] >> k) & 1 == 1) == (at % 3 == 0 and at % 7 >= 3)
      expect ((sighted.cleared[word] >> k) & 1 == 1) == (at % 3 == 0 and at % 7 < 3)
    }
  }
}
