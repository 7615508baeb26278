// The categories that a zone's cells are divided among.
import ./history { WordState }
import ./permits { Verdicts }
import ./stories { Look, ground, is_lost, is_unconfirmed }

pub table Category      | meaning: Str {
  unpermitted           | "cleared, with no permit at any time between the two sightings"
  uncertain             | "cleared, with a permit for only some of that time or part of the cell"
  permitted             | "cleared, with a permit for all of that time"
  unconfirmed           | "cleared when last seen, but too few times in a row to confirm the loss"
  hidden_after_intact   | "seen intact, and hidden from then on"
  hidden_before_cleared | "hidden at first, then seen cleared, with no confirmed regrowth"
  never_seen            | "hidden in every survey"
  intact                | "intact in the last survey, with no confirmed loss"
  already_cleared       | "cleared in the first survey, with no confirmed regrowth"
}

pub const category_count = 9

// A zone has a tally for each category, and then one for unpermitted_later, whose cells are in a
// category too.
pub const later_tally = category_count
pub const tally_count = later_tally + 1

pub data TallyKind { name: Text, meaning: Text, is_in_total: Bool }

// In the order of a zone's tallies.
pub const tally_kinds: List<TallyKind> = Category.all.map(it => TallyKind {
  name: it.name,
  meaning: it.meaning,
  is_in_total: true,
}) + [unpermitted_later]

const unpermitted_later = TallyKind {
  name: "unpermitted_later",
  meaning: "counted as permitted or uncertain, but regrew and had an unpermitted loss",
  is_in_total: false,
}

// What README.md's table says that a cell was, apart from what it says about permits.
pub spec fn Category.fits(self, story: [Look], needed: Int) -> Bool {
  if story.size == 0 { return false }
  if is_lost(story, needed) { return self is :unpermitted | :uncertain | :permitted }
  if is_unconfirmed(story, needed) { return self is :unconfirmed }
  (first, last, now) = (story[0], story[story.size - 1], ground(story, needed, story.size))
  match self {
    :unpermitted | :uncertain | :permitted | :unconfirmed => false
    :hidden_after_intact => now is :standing and last is :hidden
    :hidden_before_cleared => now is :bare and first is :hidden
    :never_seen => every look in story { look is :hidden }
    :intact => now is :standing and last is :intact
    :already_cleared => now is :bare and first is :cleared
  }
}

// Returns the cells of each tally. The verdicts are on first confirmed losses.
pub fn categorise(
  state: WordState,
  verdicts: Verdicts,
  unpermitted_repeats: u64,
) -> [u64; tally_count] {
  // The categories never overlap and leave no cell out.
  claim if verdicts.divide(state.confirmed_loss)
      and state.standing & state.bare == 0
      and state.unconfirmed_loss & ~state.standing == 0
      and state.confirmed_loss & ~(state.standing | state.bare) == 0 {
    every cell in 0..64 {
      result[..category_count].count(cells => has_bit(cells, cell)) == 1
    }
  }

  // A lost cell is in its verdict's category, and any other is in the one that its story fits.
  claim result[Int(Category.unpermitted)] == verdicts.unpermitted
    and result[Int(Category.uncertain)] == verdicts.uncertain
    and result[Int(Category.permitted)] == verdicts.permitted
  claim every cell in 0..64 {
    every story: List<Look> {
      every needed: Int {
        every category: Category {
          if state.shows(cell, story, needed, story.size)
              and category is not :unpermitted | :uncertain | :permitted {
            has_bit(result[Int(category)], cell) == category.fits(story, needed)
          }
        }
      }
    }
  }

  claim result[later_tally] == (verdicts.uncertain | verdicts.permitted) & unpermitted_repeats

  standing = state.standing & ~(state.confirmed_loss | state.unconfirmed_loss)
  bare = state.bare & ~state.confirmed_loss
  [
    verdicts.unpermitted,
    verdicts.uncertain,
    verdicts.permitted,
    state.unconfirmed_loss & ~state.confirmed_loss,
    standing & ~state.seen_at_end,
    bare & ~state.seen_at_start,
    ~(state.standing | state.bare),
    standing & state.seen_at_end,
    bare & state.seen_at_start,
    (verdicts.uncertain | verdicts.permitted) & unpermitted_repeats,
  ]
}

expect Category.all.size == category_count and tally_kinds.size == tally_count
