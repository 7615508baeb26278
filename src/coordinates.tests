import sim

fn any_digits(most: Size) -> Text {
  List.filled_by(1 + Sim.below(most), _ => "{sim.one_of([0, 9, Sim.below(10)])}").join("")
}

test "a number is read as its float would be" (_seed: u64) {
  fraction = if Sim.below(4) == 0 { "" } else { ".{any_digits(8)}" }
  number =
    "{sim.one_of(["", "-"])}{any_digits(10)}{fraction}{sim.one_of(["", "", "", "e1", "E-2"])}"
  text = "{number}{sim.one_of([",", " ]"])}"
  var parser = Parser { text: text.bytes }
  expect parser.coordinate() == grid.from_metres(number.to_float() else panic("it's a number"))
  expect text[parser.at..].trim() is "," | "]"
}
