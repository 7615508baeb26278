// Judges a loss against the permits, a word of cells at a time.
import time

// The first and last days are both included.
pub data Period { first: time.DayNumber, last: time.DayNumber } where first <= last

pub fn Period.has(self, day: Int) -> Bool { @first <= day <= @last }

pub fn Period.overlaps(self, other: Period) -> Bool {
  @first <= other.last and other.first <= @last
}

// What one permit covers of a word's cells.
pub data Cover {
  permit: Size,
  period: Period,
  whole: u64,    // The cells that are entirely inside the permit's area.
  partial: u64,  // The cells that its outline passes through.
}

// The cells that the permit covered any part of, on any day of the window.
pub fn Cover.touched(self, window: Period) -> u64 {
  if @period.overlaps(window) { @whole | @partial } else { 0 }
}

pub data Verdicts { unpermitted: u64 = 0, uncertain: u64 = 0, permitted: u64 = 0 }

// Each of the cells has one verdict, and no other cell has any.
pub spec fn Verdicts.divide(self, cells: u64) -> Bool {
  @unpermitted | @uncertain | @permitted == cells
    and @unpermitted & @uncertain == 0
    and @unpermitted & @permitted == 0
    and @uncertain & @permitted == 0
}

spec fn is_in_force(cover: Cover, day: Int) -> Bool {
  cover.period.first <= day <= cover.period.last
}

spec fn reaches(cover: Cover, cell: Int) -> Bool {
  has_bit(cover.whole, cell) or has_bit(cover.partial, cell)
}

pub spec fn is_touched_on(covers: [Cover], cell: Int, day: Int) -> Bool {
  any cover in covers { is_in_force(cover, day) and reaches(cover, cell) }
}

pub spec fn is_covered_on(covers: [Cover], cell: Int, day: Int) -> Bool {
  any cover in covers { is_in_force(cover, day) and has_bit(cover.whole, cell) }
}

fn touched_by_any(covers: [Cover], window: Period) -> u64 {
  claim every cell in 0..64 {
    has_bit(result, cell)
      == any day in window.first..=window.last { is_touched_on(covers, cell, day) }
  }

  var touched: u64 = 0
  for at, cover in covers {
    invariant every cell in 0..64 {
      has_bit(touched, cell) == any i in 0..at {
        covers[i].period.overlaps(window) and reaches(covers[i], cell)
      }
    }

    touched |= cover.touched(window)
  }

  // If a permit overlaps the window, the later of their first days is in both.
  prove every cell in 0..64 {
    every cover in covers {
      if cover.period.overlaps(window) and reaches(cover, cell) {
        is_touched_on(covers, cell, max(cover.period.first, window.first))
      }
    }
  }

  touched
}

fn covered_on(covers: [Cover], day: Int) -> u64 {
  claim every cell in 0..64 { has_bit(result, cell) == is_covered_on(covers, cell, day) }

  var covered: u64 = 0
  for cover in covers {
    if cover.period.has(day) { covered |= cover.whole }
  }

  covered
}

// A gap in a cell's permits can only begin on the window's first day, or on the day after a permit
// ends. So those are the only days to look at.
fn covered_throughout(covers: [Cover], window: Period) -> u64 {
  claim every cell in 0..64 {
    has_bit(result, cell)
      == every day in window.first..=window.last { is_covered_on(covers, cell, day) }
  }

  var covered = covered_on(covers, window.first)
  for at, cover in covers {
    invariant every cell in 0..64 {
      has_bit(covered, cell)
        == (is_covered_on(covers, cell, window.first) and every i in 0..at {
          if window.has(covers[i].period.last + 1) {
            is_covered_on(covers, cell, covers[i].period.last + 1)
          }
        })
    }

    if window.has(cover.period.last + 1) { covered &= covered_on(covers, cover.period.last + 1) }
  }

  covered
}

// The cells were cleared at some unknown time in the window.
pub fn judge(cells: u64, window: Period, covers: [Cover]) -> Verdicts {
  // Loss is unpermitted exactly when no permit reached the cell on any day of the window.
  claim every cell in 0..64 {
    has_bit(result.unpermitted, cell)
      == (has_bit(cells, cell)
        and every day in window.first..=window.last { not is_touched_on(covers, cell, day) })
  }

  // It's permitted exactly when some permit covered the whole cell on every day.
  claim every cell in 0..64 {
    has_bit(result.permitted, cell)
      == (has_bit(cells, cell)
        and every day in window.first..=window.last { is_covered_on(covers, cell, day) })
  }

  // Each cell gets one verdict.
  claim result.unpermitted & result.permitted == 0
  claim result.uncertain == cells & ~(result.unpermitted | result.permitted)

  touched = cells & touched_by_any(covers, window)
  permitted = touched & covered_throughout(covers, window)
  Verdicts { unpermitted: cells & ~touched, uncertain: touched & ~permitted, permitted }
}
