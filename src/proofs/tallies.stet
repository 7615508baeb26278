// Why counting a word's bits at once is the same as counting them one at a time.
part of tallies

// How many of a word's lowest bits are set.
spec fn count_bits(word: u64, bits: Int) -> Int {
  if bits <= 0 { 0 } else { count_bits(word, bits - 1) + Int(has_bit(word, bits - 1)) }
}

proof fn ones_are_counted(word: u64) { claim word.count_ones() == count_bits(word, 64) }

proof fn ends_are_found(word: u64) {
  claim if word != 0 {
    has_bit(word, word.trailing_zeros()) and has_bit(word, word.bit_width() - 1)
  }

  claim every k in 0..64 {
    if has_bit(word, k) { word.trailing_zeros() <= k < word.bit_width() }
  }
}

proof fn counts_join(row: [u64], start: Int, middle: Int, end: Int) {
  require start <= middle <= end
  claim count_set(row, start, end) == count_set(row, start, middle) + count_set(row, middle, end)
}

// `bits` has those of the row's word from `low` up to `high`, and no others.
proof fn word_is_counted(row: [u64], bits: u64, word: Int, low: Int, high: Int) {
  require 0 <= word < row.size, 0 <= low <= high <= 64
  require every k in 0..64 {
    has_bit(bits, k) == (low <= k < high and has_bit(row[word], k))
  }

  claim bits.count_ones() == count_set(row, 64 * word + low, 64 * word + high)

  ones_are_counted(bits)
  prove every k in 0..=64 {
    count_bits(bits, k) == count_set(row, 64 * word + low, 64 * word + min(k, high))
  }
}

proof fn masked_word_is_counted(row: [u64], span: Span, word: Size) {
  require span.first_word() <= word <= span.last_word() < row.size
  claim (row[word] & span.mask(word)).count_ones()
    == count_set(row, max(span.start, 64 * word), min(span.end, 64 * word + 64))

  word_is_counted(
    row,
    row[word] & span.mask(word),
    word,
    max(span.start - 64 * word, 0),
    min(span.end - 64 * word, 64),
  )
}

proof fn masked_word_has_cells(row: [u64], span: Span, word: Size) {
  require span.first_word() <= word <= span.last_word() < row.size
  claim every column in 64 * word..64 * word + 64 {
    has_bit(row[word] & span.mask(word), column - 64 * word)
      == (span.start <= column < span.end and is_set(row, column))
  }
}

pub proof fn set_cells_differ(bits: [u64], row: Int, start: Int, end: Int, cell: Cell) {
  decreases end - start
  claim set_cells(bits, row, start, end).count_of(cell)
    == Int(cell.row == row and start <= cell.column < end and is_set(bits, cell.column))

  if start < end { set_cells_differ(bits, row, start, end - 1, cell) }
}
