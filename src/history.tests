// Each story is one cell's history: T is intact, x is cleared and ? is hidden.
fn history_of(stories: [Str]) -> List<Sighting> {
  var history = List.filled(stories[0].size, Sighting {})
  for cell, story in stories {
    for survey, mark in story.bytes {
      if mark == 'T' { history[survey].intact |= u64(1) << cell }
      if mark == 'x' { history[survey].cleared |= u64(1) << cell }
    }
  }

  history
}

fn losses_of(stories: [Str]) -> List<Loss> {
  var losses = List<Loss>()
  find_losses(history_of(stories), edit losses)
  losses
}

test "cloud alone is never a loss" {
  stories = ["T??", "???", "??x", "T?T", "x?x", "xTT"]
  expect losses_of(stories).is_empty()
  expect outline(history_of(stories)).lost == 0
}

test "a loss is dated by the clear sightings on either side of the cloud" {
  expect losses_of(["TT?xx", "T??x?", "TTTTx"]) == [
    Loss { last_intact: 1, first_cleared: 3, is_repeat: false, cells: 0b001, regrown: 0 },
    Loss { last_intact: 0, first_cleared: 3, is_repeat: false, cells: 0b010, regrown: 0 },
    Loss { last_intact: 3, first_cleared: 4, is_repeat: false, cells: 0b100, regrown: 0 },
  ]
}

test "regrowth is noted, and clearing it again is a repeat" {
  expect losses_of(["TxTx", "xxTx", "Tx?x"]) == [
    Loss { last_intact: 0, first_cleared: 1, is_repeat: false, cells: 0b101, regrown: 0b001 },
    Loss { last_intact: 2, first_cleared: 3, is_repeat: false, cells: 0b010, regrown: 0 },
    Loss { last_intact: 2, first_cleared: 3, is_repeat: true, cells: 0b001, regrown: 0 },
  ]
}

test "each lost cell has exactly one first loss" (first: (u64, u64), later: List<(u64, u64)>) {
  history = ([first] + later).map(((seen, green)) => {
    Sighting { intact: seen & green, cleared: seen & ~green }
  })

  var losses = List<Loss>(), lost: u64 = 0
  find_losses(history, edit losses)
  for loss in losses.filter(loss => not loss.is_repeat) {
    expect lost & loss.cells == 0
    lost |= loss.cells
  }

  expect lost == outline(history).lost
}
