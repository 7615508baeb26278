// The verdict on one cell that was intact on day 10 and cleared on day 20.
fn verdict(periods: [(Int, Int)], is_whole: Bool = true) -> Str {
  covers = periods.map(((first, last)) => Cover {
    permit: 0,
    period: Period { first, last },
    whole: if is_whole { 1 } else { 0 },
    partial: if is_whole { 0 } else { 1 },
  })

  verdicts = judge(1, Period { first: 10, last: 20 }, covers)
  match (verdicts.unpermitted, verdicts.uncertain, verdicts.permitted) {
    (1, 0, 0) => "unpermitted"
    (0, 1, 0) => "uncertain"
    (0, 0, 1) => "permitted"
    else => "not one verdict"
  }
}

test "a permit counts if it was in force on even one day, including a survey's own" {
  expect verdict([]) == "unpermitted"
  expect verdict([(0, 9), (21, 30)]) == "unpermitted"
  expect verdict([(0, 10)]) == "uncertain"
  expect verdict([(20, 30)]) == "uncertain"
  expect verdict([(15, 15)]) == "uncertain"
}

test "a loss is permitted only if no day is left out" {
  expect verdict([(10, 20)]) == "permitted"
  expect verdict([(11, 20)]) == "uncertain"
  expect verdict([(10, 19)]) == "uncertain"
  expect verdict([(16, 2_932_896), (0, 15)]) == "permitted"
  expect verdict([(0, 14), (16, 30)]) == "uncertain"
}

test "a permit over part of a cell leaves it uncertain" {
  expect verdict([(0, 30)], is_whole: false) == "uncertain"
  expect verdict([(0, 9)], is_whole: false) == "unpermitted"
}

test "each cell is judged by its own permits" {
  covers = [
    Cover { permit: 0, period: Period { first: 0, last: 15 }, whole: 0b10011, partial: 0 },
    Cover { permit: 1, period: Period { first: 16, last: 30 }, whole: 0b10110, partial: 0 },
  ]

  expect judge(0b01111, Period { first: 10, last: 20 }, covers)
    == Verdicts { unpermitted: 0b1000, uncertain: 0b0101, permitted: 0b0010 }
}
