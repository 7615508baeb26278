import time
import ./permits { Period }
import ./plain_geometry { small_grid }
import ./regions { Region, Rows, Span }

// The zone is the first six cells of the word, of which all but the sixth were lost, as was the
// seventh. A permit for days 0 to 10 has all of the first two cells and part of the third. The
// surveys are on days 0, 10, 20 and 30.
fn recounted(losses: [Loss], unconfirmed: u64 = 0) -> Recount {
  dates = [0, 10, 20, 30].map(day => time.Date.from_day_number(day))
  case = Case { grid: small_grid(64, 1), intact_from: 1, dates, zones: [], permits: [] }
  band = Band { rows: Rows { first: 0, end: 1 }, first_word: 0, words: 1 }
  zone = SubjectCells {
    position: 0,
    subject: :zone(0, :totals),
    cells: Region.of([Span { row: 0, start: 0, end: 6 }]),
  }

  cover = Cover { permit: 0, period: Period { first: 0, last: 10 }, whole: 0b011, partial: 0b100 }
  var recounts = [Recount {}]
  state = WordState {
    confirmed_loss: 0b101_1111,
    unconfirmed_loss: unconfirmed,
    seen_at_start: 0,
    seen_at_end: 0,
  }

  add_band(case, band, [zone], [state], losses, [[cover]], edit recounts)
  recounts[0]
}

const early = Loss { word: 0, last_intact: 0, first_cleared: 1, is_repeat: false, cells: 0b101 }
const late = Loss { word: 0, last_intact: 2, first_cleared: 3, is_repeat: false, cells: 0b010 }

test "each of the zone's lost cells is counted once, whether or not it had to be dated" {
  expected = Recount { unpermitted: 3, uncertain: 1, permitted: 1 }
  expect recounted([early, late]) == expected
  expect recounted([early, Loss { ..late, cells: 0b101_1010 }]) == expected
  expect recounted([early, late, Loss { ..late, is_repeat: true, cells: 0b001 }]) == expected
}

test "a loss in a permit that was never dated isn't called unpermitted" {
  expect recounted([late]) == Recount { unpermitted: 3 }
}

test "an unconfirmed loss is only counted in the zone, and where there's no confirmed one" {
  expect recounted([early, late], unconfirmed: 0b1010_0001)
    == Recount { unpermitted: 3, uncertain: 1, permitted: 1, unconfirmed: 1 }
}
