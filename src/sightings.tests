import sim

// The cells are padded to whole words with cloud.
fn sighted(take vegetation: List<u8>, take cloud: List<u8>, legend: Legend) -> List<Sighting> {
  words = words_for(vegetation.size)
  vegetation.grow_to(64 * words, 0)
  cloud.grow_to(64 * words, 1)
  var intact = List.filled(words, u64(5)), cleared = List.filled(words, u64(5))
  sight_words(vegetation, cloud, legend, edit intact, edit cleared)
  List.filled_by(words, word => Sighting { intact: intact[word], cleared: cleared[word] })
}

test "a value at the threshold is intact, and cloud or no data hides a cell" {
  legend = Legend { intact_from: 50, no_data: 255 }
  expect sighted([50, 49, 200, 0, 255, 90], [0, 0, 0, 1, 0, 128], legend)
    == [Sighting { intact: 0b000101, cleared: 0b000010 }]
}

test "each bit says what its own cell's bytes say" (legend: Legend, width: u8) {
  values = [0, 127, 128, 255, legend.intact_from -% 1, legend.intact_from, legend.no_data else 1]
  vegetation = List.filled_by(width, _ => sim.one_of(values))
  cloud = List.filled_by(width, _ => sim.one_of([u8(0), 0, 0, 1, 128, 255]))
  for word, sighting in sighted(vegetation, cloud, legend) {
    for k in 0..64 {
      at = word * 64 + k
      is_seen = at < width and cloud[at] == 0 and legend.no_data != vegetation[at]
      expect ((sighting.intact >> k) & 1 == 1) == (is_seen and vegetation[at] >= legend.intact_from)
      expect ((sighting.cleared >> k) & 1 == 1) == (is_seen and vegetation[at] < legend.intact_from)
    }
  }
}
