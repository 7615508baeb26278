data Sighting { intact: u64 = 0, cleared: u64 = 0 }

// Each story is one cell's history: T is intact, x is cleared and ? is hidden.
fn history_of(stories: [Str]) -> List<Sighting> {
  var history = List.filled(stories[0].size, Sighting {})
  for cell, story in stories {
    for survey, mark in story.bytes {
      if mark == 'T' { history[survey].intact |= u64(1) << cell }
      if mark == 'x' { history[survey].cleared |= u64(1) << cell }
    }
  }

  history
}

fn followed(sightings: [Sighting], needed: Needed) -> History {
  var history = History.new()
  seen = sightings.map(it => Sighted { intact: [it.intact], cleared: [it.cleared] })
  history.follow(seen, needed, [u64.max_value()])
  history
}

fn losses_of(stories: [Str], needed: Needed = 1) -> List<Loss> {
  followed(history_of(stories), needed).losses
}

fn any_history(first: (u64, u64), later: [(u64, u64)]) -> List<Sighting> {
  ([first] + later).map(((seen, green)) => Sighting {
    intact: seen & green,
    cleared: seen & ~green,
  })
}

test "cloud alone is never a loss" {
  stories = ["T??", "???", "??x", "T?T", "x?x", "xTT"]
  expect losses_of(stories).is_empty()
  expect followed(history_of(stories), 1).any_loss == [0]
}

test "a loss is dated by the clear sightings on either side of the cloud" {
  expect losses_of(["TT?xx", "T??x?", "TTTTx"]) == [
    Loss { word: 0, last_intact: 1, first_cleared: 3, is_repeat: false, cells: 0b001, regrown: 0 },
    Loss { word: 0, last_intact: 0, first_cleared: 3, is_repeat: false, cells: 0b010, regrown: 0 },
    Loss { word: 0, last_intact: 3, first_cleared: 4, is_repeat: false, cells: 0b100, regrown: 0 },
  ]
}

test "regrowth is noted, and clearing it again is a repeat" {
  expect losses_of(["TxTx", "xxTx", "Tx?x"]) == [
    Loss {
      word: 0,
      last_intact: 0,
      first_cleared: 1,
      is_repeat: false,
      cells: 0b101,
      regrown: 0b001,
    },
    Loss { word: 0, last_intact: 2, first_cleared: 3, is_repeat: false, cells: 0b010, regrown: 0 },
    Loss { word: 0, last_intact: 2, first_cleared: 3, is_repeat: true, cells: 0b001, regrown: 0 },
  ]
}

test "a passing dip, a passing green and cloud confirm nothing" {
  expect losses_of(["TxTxTT", "xTxxxx", "?xT?xx"], 2).is_empty()
  expect losses_of(["Tx????", "Tx?T?x"], 2).all(loss => not loss.is_confirmed)
}

test "an unconfirmed loss is dated like any other, and only repeats a confirmed one" {
  loss = Loss {
    word: 0,
    last_intact: 6,
    first_cleared: 7,
    is_repeat: false,
    is_confirmed: false,
    cells: 0b010,
  }

  expect losses_of(["TT?x???x?", "TxxTTTTxx", "TxxxTTTx?", "xxxxxxxTT"], 3) == [
    Loss {
      word: 0,
      last_intact: 0,
      first_cleared: 1,
      is_repeat: false,
      cells: 0b100,
      regrown: 0b100,
    },
    Loss { ..loss, last_intact: 1, first_cleared: 3, cells: 0b001 },
    loss,
    Loss { ..loss, is_repeat: true, cells: 0b100 },
  ]
}

test "a row has to be as long as is needed" {
  (needed, length) = (each(1..=8), each(1..=9))
  expect losses_of(["T" + "x?".repeat(length) + "T"], needed).size == Int(length >= needed)
  expect losses_of(["x" + "T?".repeat(length) + "x".repeat(8)], needed).size
    == Int(length >= needed)
}

test "losses with the same dates are together, however late each is confirmed" {
  expect losses_of(["TxxTT", "Tx??x", "Tx?xT", "TxTxx"], 2) == [
    Loss { word: 0, last_intact: 0, first_cleared: 1, is_repeat: false, cells: 0b111, regrown: 1 },
    Loss { word: 0, last_intact: 2, first_cleared: 3, is_repeat: false, cells: 0b1000 },
  ]
}

test "each lost cell has exactly one first loss" (
  first: (u64, u64),
  later: List<(u64, u64)>,
  needed: Needed,
) {
  history = followed(any_history(first, later), needed)
  var lost: u64 = 0
  for loss in history.losses.filter(loss => not loss.is_repeat) {
    expect lost & loss.cells == 0
    lost |= loss.cells
  }

  expect [lost] == history.any_loss
}

test "each loss was seen intact, then hidden, then seen cleared" (
  first: (u64, u64),
  later: List<(u64, u64)>,
  needed: Needed,
) {
  history = any_history(first, later)
  for loss in followed(history, needed).losses {
    expect loss.cells & ~history[loss.last_intact].intact == 0
    expect loss.cells & ~history[loss.first_cleared].cleared == 0
    for between in history[loss.last_intact + 1..loss.first_cleared] {
      expect loss.cells & (between.intact | between.cleared) == 0
    }
  }
}

test "a loss is found in any word of a band" {
  (size, word) = each((63, 62), (64, 63), (65, 64), (130, 0), (130, 127), (130, 129))
  var history = History.new()
  all = List.filled(size, u64.max_value())
  before = Sighted { intact: all, cleared: List.filled(size, 0) }
  var after = copy before
  (after.intact[word], after.cleared[word]) = (~u64(4), 4)
  history.follow([before, after], 1, all)
  expect history.losses
    == [Loss { word, last_intact: 0, first_cleared: 1, is_repeat: false, cells: 4 }]
}
