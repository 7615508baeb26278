// The categories that a zone's cells are divided among.
import ./history { Outline }
import ./permits { Verdicts }

pub table Category      | meaning: Str {
  unpermitted           | "cleared, with no permit at any time between the two sightings"
  uncertain             | "cleared, with a permit for only some of that time or part of the cell"
  permitted             | "cleared, with a permit for all of that time"
  hidden_after_intact   | "seen intact, and hidden from then on"
  hidden_before_cleared | "hidden at first, and cleared whenever it was seen"
  never_seen            | "hidden in every survey"
  intact                | "intact in the last survey, and never seen to be lost"
  already_cleared       | "cleared in the first survey, and never seen intact"
}

pub const category_count = 8

// Returns the cells of each category, in the table's order. The verdicts are on first losses.
pub fn categorise(outline: Outline, verdicts: Verdicts) -> [u64; category_count] {
  kept = outline.ever_intact & ~outline.lost
  never_intact = ~outline.ever_intact
  [
    verdicts.unpermitted,
    verdicts.uncertain,
    verdicts.permitted,
    kept & ~outline.intact_at_end,
    never_intact & outline.ever_cleared & ~outline.cleared_at_start,
    never_intact & ~outline.ever_cleared,
    kept & outline.intact_at_end,
    never_intact & outline.cleared_at_start,
  ]
}

expect Category.all.size == category_count
