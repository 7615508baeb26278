// Follows a word of 64 cells through the surveys. A history has one Sighting for each survey, in
// the order of their dates.
import ./sightings { Sighting }

// Cells that one survey saw intact, and that were cleared when they were next seen.
pub data Loss {
  last_intact: Size,  // These two are positions in the history.
  first_cleared: Size,
  is_repeat: Bool,  // The cells had been lost before, and had grown back.
  cells: u64,
  regrown: u64,  // Those of the cells that a later survey saw intact again.
}

// What the whole history shows of each cell.
pub data Outline {
  lost: u64,
  ever_intact: u64,
  ever_cleared: u64,
  cleared_at_start: u64,
  intact_at_end: u64,
}

pub fn outline(history: [Sighting]) -> Outline {
  require history.size > 0

  var lost: u64 = 0, ever_intact: u64 = 0, ever_cleared: u64 = 0
  for sighting in history {
    lost |= ever_intact & sighting.cleared
    ever_intact |= sighting.intact
    ever_cleared |= sighting.cleared
  }

  Outline {
    lost,
    ever_intact,
    ever_cleared,
    cleared_at_start: history[0].cleared,
    intact_at_end: history[history.size - 1].intact,
  }
}

fn seen_intact(surveys: [Sighting], cells: u64) -> u64 {
  var unseen = cells
  for sighting in surveys {
    unseen &= ~sighting.intact
    if unseen == 0 { break }
  }

  cells & ~unseen
}

spec fn is_hidden(history: [Sighting], cell: Int, from: Int, end: Int) -> Bool {
  every at in from..end {
    0 <= at < history.size
      and not has_bit(history[at].intact, cell)
      and not has_bit(history[at].cleared, cell)
  }
}

// Each cell was seen intact and seen cleared by the loss's two surveys, and not seen in between.
spec fn is_witnessed(history: [Sighting], loss: Loss) -> Bool {
  loss.last_intact < loss.first_cleared < history.size and every cell in 0..64 {
    if has_bit(loss.cells, cell) {
      has_bit(history[loss.last_intact].intact, cell)
        and has_bit(history[loss.first_cleared].cleared, cell)
        and is_hidden(history, cell, loss.last_intact + 1, loss.first_cleared)
    }
  }
}

// The cell was intact when it was last seen before this survey.
spec fn is_standing(history: [Sighting], cell: Int, survey: Int) -> Bool {
  0 < survey <= history.size
    and not has_bit(history[survey - 1].cleared, cell)
    and (has_bit(history[survey - 1].intact, cell) or is_standing(history, cell, survey - 1))
}

// Splits cells that were found cleared by the survey that last saw each of them intact.
fn add_losses(
  history: [Sighting],
  first_cleared: Size,
  fallen: u64,
  is_repeat: Bool,
  edit losses: List<Loss>,
) {
  require first_cleared < history.size
  proved require every cell in 0..64 {
    if has_bit(fallen, cell) {
      has_bit(history[first_cleared].cleared, cell) and is_standing(history, cell, first_cleared)
    }
  }

  proved require every loss in losses { is_witnessed(history, loss) }
  claim every loss in losses { is_witnessed(history, loss) }

  var undated = fallen
  for last_intact in reverse 0..first_cleared {
    invariant every cell in 0..64 {
      if has_bit(undated, cell) {
        has_bit(fallen, cell)
          and is_standing(history, cell, last_intact)
          and is_hidden(history, cell, last_intact, first_cleared)
      }
    }

    if undated == 0 { break }
    cells = undated & history[last_intact].intact
    if cells == 0 { continue }
    regrown = seen_intact(history[first_cleared + 1..], cells)
    losses.push(Loss { last_intact, first_cleared, is_repeat, cells, regrown })
    undated &= ~cells
  }
}

// Replaces the contents of `losses`, so that one list can serve every word.
pub fn find_losses(history: [Sighting], edit losses: List<Loss>) {
  claim every loss in losses { is_witnessed(history, loss) }

  losses.clear()
  var standing: u64 = 0, lost: u64 = 0  // A cell is standing if it was intact when last seen.
  for survey, sighting in history {
    invariant every cell in 0..64 {
      has_bit(standing, cell) == is_standing(history, cell, survey)
    }

    fallen = standing & sighting.cleared
    if fallen != 0 {
      add_losses(history, survey, fallen & ~lost, false, edit losses)
      add_losses(history, survey, fallen & lost, true, edit losses)
      lost |= fallen
    }

    standing = (standing | sighting.intact) & ~sighting.cleared
  }
}
