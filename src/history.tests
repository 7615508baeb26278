data Sighting { intact: u64 = 0, cleared: u64 = 0 }

// Each story is one cell's history: T is intact, x is cleared and ? is hidden.
fn history_of(stories: [Str]) -> List<Sighting> {
  var history = List.filled(stories[0].size, Sighting {})
  for cell, story in stories {
    for survey, mark in story.bytes {
      if mark == 'T' { history[survey].intact |= u64(1) << cell }
      if mark == 'x' { history[survey].cleared |= u64(1) << cell }
    }
  }

  history
}

fn followed(sightings: [Sighting]) -> History {
  var history = History.new()
  history.start([u64.max_value()])
  for sighting in sightings {
    var survey = Sighted { intact: [sighting.intact], cleared: [sighting.cleared] }
    history.add(edit survey)
  }

  history.find_regrowth()
  history
}

fn losses_of(stories: [Str]) -> List<Loss> { followed(history_of(stories)).losses }

test "cloud alone is never a loss" {
  stories = ["T??", "???", "??x", "T?T", "x?x", "xTT"]
  expect losses_of(stories).is_empty()
  expect followed(history_of(stories)).lost == [0]
}

test "a loss is dated by the clear sightings on either side of the cloud" {
  expect losses_of(["TT?xx", "T??x?", "TTTTx"]) == [
    Loss { word: 0, last_intact: 1, first_cleared: 3, is_repeat: false, cells: 0b001, regrown: 0 },
    Loss { word: 0, last_intact: 0, first_cleared: 3, is_repeat: false, cells: 0b010, regrown: 0 },
    Loss { word: 0, last_intact: 3, first_cleared: 4, is_repeat: false, cells: 0b100, regrown: 0 },
  ]
}

test "regrowth is noted, and clearing it again is a repeat" {
  expect losses_of(["TxTx", "xxTx", "Tx?x"]) == [
    Loss {
      word: 0,
      last_intact: 0,
      first_cleared: 1,
      is_repeat: false,
      cells: 0b101,
      regrown: 0b001,
    },
    Loss { word: 0, last_intact: 2, first_cleared: 3, is_repeat: false, cells: 0b010, regrown: 0 },
    Loss { word: 0, last_intact: 2, first_cleared: 3, is_repeat: true, cells: 0b001, regrown: 0 },
  ]
}

test "each lost cell has exactly one first loss" (first: (u64, u64), later: List<(u64, u64)>) {
  history = ([first] + later).map(((seen, green)) => {
    Sighting { intact: seen & green, cleared: seen & ~green }
  })

  var lost: u64 = 0
  for loss in followed(history).losses.filter(loss => not loss.is_repeat) {
    expect lost & loss.cells == 0
    lost |= loss.cells
  }

  expect [lost] == followed(history).lost
}

test "each loss was seen intact, then hidden, then seen cleared" (looks: List<(u64, u64)>) {
  history = looks.map(((seen, green)) => Sighting { intact: seen & green, cleared: seen & ~green })
  for loss in followed(history).losses {
    expect loss.cells & ~history[loss.last_intact].intact == 0
    expect loss.cells & ~history[loss.first_cleared].cleared == 0
    for between in history[loss.last_intact + 1..loss.first_cleared] {
      expect loss.cells & (between.intact | between.cleared) == 0
    }
  }
}

test "a loss is found in any word of a band" {
  (size, word) = each((63, 62), (64, 63), (65, 64), (130, 0), (130, 127), (130, 129))
  var history = History.new()
  all = List.filled(size, u64.max_value())
  var before = Sighted { intact: all, cleared: List.filled(size, 0) }, after = copy before
  (after.intact[word], after.cleared[word]) = (~u64(4), 4)
  history.start(all)
  history.add(edit before)
  history.add(edit after)
  expect history.losses
    == [Loss { word, last_intact: 0, first_cleared: 1, is_repeat: false, cells: 4 }]
}
