// Turns a survey's bytes into bits, with vector compares. From here on, cells are handled in
// words: bit k of word w stands for the cell in column 64 * w + k.
import masks
import ./stories { Look }

// What one survey saw of a word's cells. A cell that's in neither mask was hidden.
data Sighting { intact: u64 = 0, cleared: u64 = 0 }

// A word for each word of a band.
pub type Plane = List<u64>

// What one survey saw of a band.
pub data Sighted { intact: Plane = [], cleared: Plane = [] }

pub spec fn has_cell(plane: [u64], word: Int, cell: Int) -> Bool {
  0 <= word < plane.size and has_bit(plane[word], cell)
}

pub spec fn Sighted.look(self, word: Int, cell: Int) -> Look {
  if has_cell(@cleared, word, cell) { return :cleared }
  if has_cell(@intact, word, cell) { :intact } else { :hidden }
}

// Both planes have this many words, and no cell is in both.
pub spec fn Sighted.is_sound(self, size: Int) -> Bool {
  @intact.size == size and @cleared.size == size and every word in 0..size {
    every cell in 0..64 {
      not (has_bit(@intact[word], cell) and has_bit(@cleared[word], cell))
    }
  }
}

// How to read one survey's vegetation values.
pub data Legend {
  intact_from: u8,  // Lower values are cleared ground.
  no_data: u8?,
}

pub fn words_for(cells: Size) -> Size { cells.ceil_div(64) }

spec fn is_seen(value: u8, cloud: u8, legend: Legend) -> Bool {
  cloud == 0 and legend.no_data != value
}

// README.md's rule for reading one cell.
pub spec fn Legend.look(self, value: u8, cloud: u8) -> Look {
  if cloud != 0 or @no_data == value { return :hidden }
  if value >= @intact_from { :intact } else { :cleared }
}

spec fn shows(sighting: Sighting, bit: Int, value: u8, cloud: u8, legend: Legend) -> Bool {
  has_bit(sighting.intact, bit) == (is_seen(value, cloud, legend) and value >= legend.intact_from)
    and has_bit(sighting.cleared, bit)
      == (is_seen(value, cloud, legend) and value < legend.intact_from)
}

inline fn sight_word(vegetation: [u8], cloud: [u8], legend: Legend) -> Sighting {
  require vegetation.size == 64, cloud.size == 64
  claim every k in 0..64 { shows(result, k, vegetation[k], cloud[k], legend) }
  claim result.intact & result.cleared == 0

  var seen = masks.bitmask_x64(k => cloud[k] == 0)
  if legend.no_data is some(gap) { seen &= masks.bitmask_x64(k => vegetation[k] != gap) }
  green = masks.bitmask_x64(k => vegetation[k] >= legend.intact_from)
  Sighting { intact: seen & green, cleared: seen & ~green }
}

// Reads whole words of a survey.
pub simd fn sight_words(
  vegetation: [u8],
  cloud: [u8],
  legend: Legend,
  edit intact: [u64],
  edit cleared: [u64],
) {
  require vegetation.size == 64 * intact.size,
    cloud.size == vegetation.size,
    cleared.size == intact.size

  // The vector code reads every cell as a plain test would, so a cell under cloud is never cleared.
  claim every at in 0..vegetation.size {
    shows(
      Sighting { intact: intact[at / 64], cleared: cleared[at / 64] },
      at % 64,
      vegetation[at],
      cloud[at],
      legend,
    )
  }

  claim every word in 0..intact.size { intact[word] & cleared[word] == 0 }

  for word in 0..intact.size {
    at = word * 64
    sighting = sight_word(vegetation[at..at + 64], cloud[at..at + 64], legend)
    (intact[word], cleared[word]) = (sighting.intact, sighting.cleared)
  }
}
