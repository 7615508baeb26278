// Judges a loss against the permits, a word of cells at a time.
import time

// The first and last days are both included.
pub data Period { first: time.DayNumber, last: time.DayNumber } where first <= last

pub fn Period.has(self, day: Int) -> Bool { @first <= day <= @last }

pub fn Period.overlaps(self, other: Period) -> Bool {
  @first <= other.last and other.first <= @last
}

// What one permit covers of a word's cells.
pub data Cover {
  permit: Size,
  period: Period,
  whole: u64,    // The cells that are entirely inside the permit's area.
  partial: u64,  // The cells that its outline passes through.
}

// The cells that the permit covered any part of, on any day of the window.
pub fn Cover.touched(self, window: Period) -> u64 {
  if @period.overlaps(window) { @whole | @partial } else { 0 }
}

pub data Verdicts { unpermitted: u64 = 0, uncertain: u64 = 0, permitted: u64 = 0 }

fn touched_by_any(covers: [Cover], window: Period) -> u64 {
  var touched: u64 = 0
  for cover in covers { touched |= cover.touched(window) }
  touched
}

fn covered_on(covers: [Cover], day: Int) -> u64 {
  var covered: u64 = 0
  for cover in covers {
    if cover.period.has(day) { covered |= cover.whole }
  }

  covered
}

// A gap in a cell's permits can only begin on the window's first day, or on the day after a permit
// ends. So those are the only days to look at.
fn covered_throughout(covers: [Cover], window: Period) -> u64 {
  var covered = covered_on(covers, window.first)
  for cover in covers {
    if window.has(cover.period.last + 1) { covered &= covered_on(covers, cover.period.last + 1) }
  }

  covered
}

// The cells were cleared at some unknown time in the window.
pub fn judge(cells: u64, window: Period, covers: [Cover]) -> Verdicts {
  touched = cells & touched_by_any(covers, window)
  permitted = touched & covered_throughout(covers, window)
  Verdicts { unpermitted: cells & ~touched, uncertain: touched & ~permitted, permitted }
}
