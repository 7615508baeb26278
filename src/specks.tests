import sim

test "specks are read back as they were, wherever two lists were joined" (unsorted: List<Speck>) {
  specks = unsorted.sorted_by(speck => speck.row)
  cut = Sim.below(specks.size + 1)
  var packed = Specks.new(), later = Specks.new()
  for speck in specks[..cut] { packed.push(speck) }
  for speck in specks[cut..] { later.push(speck) }
  packed.append(later)

  var position = Position {}
  expect packed.size == specks.size
  for speck in specks { expect packed.next(edit position) == speck }
  expect packed.next(edit position) is none
}
