import sim

test "specks are read back as they were, after two lists are joined and some are removed" (
  unsorted: List<Speck>,
) {
  specks = unsorted.sorted_by(speck => speck.row)
  cut = Sim.below(specks.size + 1)
  var packed = Specks.new(0), later = Specks.new(specks[..cut].last()?.row else 0)
  var starts = specks[..cut].map(speck => packed.push(speck))
  later_starts = specks[cut..].map(speck => later.push(speck))
  offset = packed.append(later)
  starts.extend(later_starts.map(start => offset + start))

  var kept = List<Speck>(), position = Position {}
  for at, speck in specks {
    if Sim.below(3) > 0 {
      kept.push(speck)
    } else {
      expect packed.remove(starts[at], speck.row) == speck
    }
  }

  expect packed.size == kept.size
  for speck in kept { expect packed.next(edit position) == speck }
  expect packed.next(edit position) is none
}
