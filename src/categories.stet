// The categories that a zone's cells are divided among.
import ./history { Outline }
import ./permits { Verdicts }
import ./stories { Look, is_lost, was_ever }

pub table Category      | meaning: Str {
  unpermitted           | "cleared, with no permit at any time between the two sightings"
  uncertain             | "cleared, with a permit for only some of that time or part of the cell"
  permitted             | "cleared, with a permit for all of that time"
  hidden_after_intact   | "seen intact, and hidden from then on"
  hidden_before_cleared | "hidden at first, and cleared whenever it was seen"
  never_seen            | "hidden in every survey"
  intact                | "intact in the last survey, and never seen to be lost"
  already_cleared       | "cleared in the first survey, and never seen intact"
}

pub const category_count = 8

// What README.md's table says that a cell was, apart from what it says about permits.
pub spec fn Category.fits(self, story: [Look]) -> Bool {
  if story.size == 0 { return false }
  (first, last) = (story[0], story[story.size - 1])
  match self {
    :unpermitted | :uncertain | :permitted => is_lost(story)
    :hidden_after_intact => was_ever(story, :intact) and not is_lost(story) and last is :hidden
    :hidden_before_cleared => {
      first is :hidden and was_ever(story, :cleared) and not was_ever(story, :intact)
    }
    :never_seen => every look in story { look is :hidden }
    :intact => last is :intact and not is_lost(story)
    :already_cleared => first is :cleared and not was_ever(story, :intact)
  }
}

// Returns the cells of each category, in the table's order. The verdicts are on first losses.
pub fn categorise(outline: Outline, verdicts: Verdicts) -> [u64; category_count] {
  // The categories never overlap and leave no cell out.
  claim if verdicts.divide(outline.lost)
      and outline.lost & ~outline.ever_intact == 0
      and outline.cleared_at_start & ~outline.ever_cleared == 0 {
    every cell in 0..64 { result.count(cells => has_bit(cells, cell)) == 1 }
  }

  // A lost cell is in its verdict's category, and any other is in the one that its story fits.
  claim result[Int(Category.unpermitted)] == verdicts.unpermitted
    and result[Int(Category.uncertain)] == verdicts.uncertain
    and result[Int(Category.permitted)] == verdicts.permitted
  claim every cell in 0..64 {
    every story: List<Look> {
      every category: Category {
        if outline.shows(cell, story) and category is not :unpermitted | :uncertain | :permitted {
          has_bit(result[Int(category)], cell) == category.fits(story)
        }
      }
    }
  }

  kept = outline.ever_intact & ~outline.lost
  never_intact = ~outline.ever_intact
  [
    verdicts.unpermitted,
    verdicts.uncertain,
    verdicts.permitted,
    kept & ~outline.intact_at_end,
    never_intact & outline.ever_cleared & ~outline.cleared_at_start,
    never_intact & ~outline.ever_cleared,
    kept & outline.intact_at_end,
    never_intact & outline.cleared_at_start,
  ]
}

expect Category.all.size == category_count
