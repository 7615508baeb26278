// Follows a band's cells through the surveys, in the order of their dates.
import masks
import ./sightings { Plane, Sighted, has_cell }
import ./stories { Look, is_loss, is_lost, is_lost_by, is_standing, was_ever }

part proofs/history

// Cells of one word that a survey saw intact, and that were cleared when they were next seen.
pub data Loss {
  word: Size,
  last_intact: Size,  // These two are positions among the surveys.
  first_cleared: Size,
  is_repeat: Bool,  // The cells had been lost before, and had grown back.
  cells: u64,
  regrown: u64 = 0,  // Those of the cells that a later survey saw intact again.
}

// What the whole history shows of each cell of a word.
pub data Outline {
  lost: u64,
  ever_intact: u64,
  ever_cleared: u64,
  cleared_at_start: u64,
  intact_at_end: u64,
}

pub spec fn Outline.shows(self, cell: Int, story: [Look]) -> Bool {
  story.size > 0
    and has_bit(@lost, cell) == is_lost(story)
    and has_bit(@ever_intact, cell) == was_ever(story, :intact)
    and has_bit(@ever_cleared, cell) == was_ever(story, :cleared)
    and has_bit(@cleared_at_start, cell) == (story[0] is :cleared)
    and has_bit(@intact_at_end, cell) == (story[story.size - 1] is :intact)
}

pub fn reset<T: Plain>(edit items: List<T>, size: Size, value: T) {
  claim items.size == size and every item in items { identical(item, value) }

  items.clear()
  items.grow_to(size, value)
}

pub spec fn story_of(seen: [Sighted], word: Int, cell: Int) -> [Look] {
  opaque

  claim result.size == seen.size
  claim every survey in 0..seen.size { result[survey] == seen[survey].look(word, cell) }

  seen.map(sighted => sighted.look(word, cell))
}

// Each cell was seen intact and seen cleared by the loss's two surveys, and not seen in between.
pub spec fn is_witnessed(seen: [Sighted], loss: Loss) -> Bool {
  loss.last_intact < loss.first_cleared < seen.size
    and loss.word < seen[loss.last_intact].intact.size
    and every cell in 0..64 {
      if has_bit(loss.cells, cell) {
        story = story_of(seen, loss.word, cell)
        is_loss(story, loss.last_intact, loss.first_cleared)
          and loss.is_repeat == is_lost_by(story, loss.first_cleared)
      }
    }
}

pub spec fn is_listed(losses: [Loss], word: Int, cell: Int, first_cleared: Int) -> Bool {
  any loss in losses {
    loss.word == word and loss.first_cleared == first_cleared and has_bit(loss.cells, cell)
  }
}

// Every loss of a wanted cell in the first `surveys` is listed.
pub spec fn misses_none(seen: [Sighted], surveys: Int, wanted: [u64], losses: [Loss]) -> Bool {
  every word in 0..wanted.size {
    every cell in 0..64 {
      every later in 0..surveys {
        every earlier in 0..later {
          if has_bit(wanted[word], cell) and is_loss(story_of(seen, word, cell), earlier, later) {
            is_listed(losses, word, cell, later)
          }
        }
      }
    }
  }
}

// The plane has exactly the cells that were seen intact and then cleared by the first `surveys`.
pub spec fn are_lost(seen: [Sighted], surveys: Int, lost: [u64]) -> Bool {
  every word in 0..lost.size {
    every cell in 0..64 {
      has_bit(lost[word], cell) == is_lost_by(story_of(seen, word, cell), surveys)
    }
  }
}

spec fn are_standing(seen: [Sighted], surveys: Int, standing: [u64]) -> Bool {
  every word in 0..standing.size {
    every cell in 0..64 {
      has_bit(standing[word], cell) == is_standing(story_of(seen, word, cell), surveys)
    }
  }
}

spec fn were_cleared(seen: [Sighted], surveys: Int, cleared: [u64]) -> Bool {
  surveys <= seen.size and every word in 0..cleared.size {
    every cell in 0..64 {
      has_bit(cleared[word], cell)
        == any survey in 0..surveys { has_cell(seen[survey].cleared, word, cell) }
    }
  }
}

spec fn are_kept(seen: [Sighted], surveys: Int, intact: [Plane], size: Int) -> Bool {
  surveys <= intact.size and surveys <= seen.size and every survey in 0..surveys {
    intact[survey] == seen[survey].intact and seen[survey].is_sound(size)
  }
}

pub type History {
  pub readonly seen: ProofOnly<List<Sighted>> = proof_only([]),  // The surveys added so far.
  surveys: Size = 0,  // How many there are.
  intact: List<Plane> = [],  // For each of them.
  pub readonly wanted: Plane = [],  // The cells whose losses are dated and listed.
  standing: Plane = [],  // The cells that were intact when they were last seen.
  pub readonly lost: Plane = [],
  ever_cleared: Plane = [],
  cleared_at_start: Plane = [],
  pub readonly losses: List<Loss> = [],  // By their later survey, and then by word.
}
  // Cloud never counts as clearing, in the totals or in the patches, and no loss is missed.
  claim @lost.size == @wanted.size and are_lost(@seen, @seen.size, @lost)
  claim every loss in @losses { is_witnessed(@seen, loss) }
  claim misses_none(@seen, @seen.size, @wanted, @losses)

  claim @seen.size == @surveys and are_kept(@seen, @surveys, @intact, @wanted.size)
  claim @standing.size == @wanted.size and are_standing(@seen, @surveys, @standing)
  claim @ever_cleared.size == @wanted.size and were_cleared(@seen, @surveys, @ever_cleared)
  claim @surveys == 0 or @cleared_at_start == @seen[0].cleared

pub fn History.new() -> History { History {} }

// Starts on a new band, in the last one's memory. `wanted` has a word for each of the band's.
pub fn History.start(edit self, wanted: [u64]) {
  claim @seen.size == 0 and @wanted == wanted

  @seen = proof_only([])
  @surveys = 0
  @losses.clear()
  @wanted.clear()
  @wanted.extend(wanted)
  reset(edit @standing, wanted.size, 0)
  reset(edit @lost, wanted.size, 0)
  reset(edit @ever_cleared, wanted.size, 0)
}

// Splits cells that have just been found cleared by the survey that last saw each of them intact.
inline fn add_losses(
  seen: ProofOnly<List<Sighted>>,
  intact: [Plane],
  word: Size,
  fallen: u64,
  is_repeat: Bool,
  edit losses: List<Loss>,
) {
  proved require intact.size < seen.size
    and are_kept(seen, intact.size, intact, seen[0].intact.size)
  proved require every cell in 0..64 {
    if has_bit(fallen, cell) {
      story = story_of(seen, word, cell)
      story[intact.size] is :cleared
        and is_standing(story, intact.size)
        and is_repeat == is_lost_by(story, intact.size)
    }
  }

  proved require every loss in losses { is_witnessed(seen, loss) }
  claim every loss in losses { is_witnessed(seen, loss) }
  claim (old losses).is_prefix_of(losses)
  claim every cell in 0..64 {
    if has_bit(fallen, cell) { is_listed(losses, word, cell, intact.size) }
  }

  var undated = fallen, last_intact = intact.size
  while undated != 0 {
    invariant every cell in 0..64 {
      if has_bit(undated, cell) {
        story = story_of(seen, word, cell)
        has_bit(fallen, cell)
          and is_standing(story, last_intact)
          and every between in last_intact..intact.size { story[between] is :hidden }
      } else {
        if has_bit(fallen, cell) { is_listed(losses, word, cell, intact.size) }
      }
    }

    last_intact -= 1
    cells = undated & intact[last_intact][word]
    if cells == 0 { continue }
    losses.push(Loss { word, last_intact, first_cleared: intact.size, is_repeat, cells })
    undated &= ~cells
  }
}

// Has a bit for each of the next 64 words that may have a cell in both planes.
inline fn may_overlap(a: [u64], b: [u64]) -> u64 {
  require a.size == b.size
  claim every k in 0..64 {
    if has_bit(result, k) { k < a.size } else { k >= a.size or a[k] & b[k] == 0 }
  }

  if a.size < 64 { return (u64(1) << a.size) - 1 }
  masks.bitmask_x64(k => a[k] & b[k] != 0)
}

// The first `words` of `lost` have gained the cells that fell, and the rest are as they were.
spec fn are_marked(
  words: Int,
  standing: [u64],
  cleared: [u64],
  before: [u64],
  lost: [u64],
) -> Bool {
  standing.size == lost.size
    and cleared.size == lost.size
    and before.size == lost.size
    and every word in 0..lost.size {
      lost[word]
        == if word < words { before[word] | (standing[word] & cleared[word]) } else { before[word] }
    }
}

spec fn are_listed(
  words: Int,
  standing: [u64],
  cleared: [u64],
  wanted: [u64],
  survey: Int,
  losses: [Loss],
) -> Bool {
  every word in 0..words {
    every cell in 0..64 {
      if has_cell(standing, word, cell)
          and has_cell(cleared, word, cell)
          and has_cell(wanted, word, cell) {
        is_listed(losses, word, cell, survey)
      }
    }
  }
}

// `intact` has the earlier surveys' planes, and `cleared` is the next one's.
simd fn find_losses(
  seen: ProofOnly<List<Sighted>>,
  intact: [Plane],
  cleared: [u64],
  standing: [u64],
  wanted: [u64],
  edit lost: [u64],
  edit losses: List<Loss>,
) {
  proved require intact.size < seen.size and cleared == seen[intact.size].cleared
  proved require standing.size == cleared.size and lost.size == cleared.size
  proved require are_kept(seen, intact.size, intact, seen[0].intact.size)
  proved require are_standing(seen, intact.size, standing) and are_lost(seen, intact.size, lost)
  proved require every loss in losses { is_witnessed(seen, loss) }
  claim every loss in losses { is_witnessed(seen, loss) }
  claim (old losses).is_prefix_of(losses)
  claim are_marked(lost.size, standing, cleared, old lost, lost)
  claim are_listed(lost.size, standing, cleared, wanted, intact.size, losses)

  spec var done = 0
  for first in 0..cleared.size by 64 {
    invariant done == first
    invariant (old losses).is_prefix_of(losses)
    invariant every loss in losses { is_witnessed(seen, loss) }
    invariant are_marked(done, standing, cleared, old lost, lost)
    invariant are_listed(done, standing, cleared, wanted, intact.size, losses)

    var words = may_overlap(standing[first..], cleared[first..])
    while words != 0 {
      invariant first <= done <= first + 64
      invariant every k in 0..64 {
        if has_bit(words, k) { done <= first + k < lost.size }
      }

      invariant every word in done..min(first + 64, lost.size) {
        has_bit(words, word - first) or standing[word] & cleared[word] == 0
      }

      invariant (old losses).is_prefix_of(losses)
      invariant every loss in losses { is_witnessed(seen, loss) }
      invariant are_marked(done, standing, cleared, old lost, lost)
      invariant are_listed(done, standing, cleared, wanted, intact.size, losses)

      word = first + masks.first_set_bit(words)
      prove every skipped in done..word { standing[skipped] & cleared[skipped] == 0 }
      prove are_marked(word, standing, cleared, old lost, lost)
      prove are_listed(word, standing, cleared, wanted, intact.size, losses)
      words = masks.clear_first_set_bit(words)
      (fallen, before) = (standing[word] & cleared[word], lost[word])
      lost[word] = before | fallen
      add_losses(seen, intact, word, fallen & wanted[word] & ~before, false, edit losses)
      add_losses(seen, intact, word, fallen & wanted[word] & before, true, edit losses)
      spec done = word + 1
    }

    spec done = first + 64
  }
}

simd fn follow(intact: [u64], cleared: [u64], edit standing: [u64], edit ever_cleared: [u64]) {
  require cleared.size == intact.size,
    standing.size == intact.size,
    ever_cleared.size == intact.size
  claim every word in 0..intact.size {
    standing[word] == ((old standing)[word] | intact[word]) & ~cleared[word]
      and ever_cleared[word] == (old ever_cleared)[word] | cleared[word]
  }

  for word in 0..intact.size {
    standing[word] = (standing[word] | intact[word]) & ~cleared[word]
    ever_cleared[word] |= cleared[word]
  }
}

// Adds the next survey. Its `intact` is kept, and is swapped for a plane that's free to be used
// again.
pub fn History.add(edit self, edit survey: Sighted) {
  proved require survey.is_sound(@wanted.size)
  claim @seen == old @seen + [old survey] and @wanted == old @wanted

  proof planes_are_kept(@seen, survey, @standing, @lost, @ever_cleared)
  proof losses_are_kept(@seen, survey, @wanted, @losses)
  @seen = proof_only(@seen + [survey])
  find_losses(
    @seen,
    @intact[..@surveys],
    survey.cleared,
    @standing,
    @wanted,
    edit @lost,
    edit @losses,
  )
  proof lost_follows(@seen, @surveys, @standing, old @lost, @lost)
  proof losses_follow(@seen, @surveys, @standing, @wanted, old @losses, @losses)
  follow(survey.intact, survey.cleared, edit @standing, edit @ever_cleared)
  proof planes_follow(@seen, @surveys, old @standing, @standing, old @ever_cleared, @ever_cleared)
  if @surveys == 0 { @cleared_at_start = survey.cleared }
  @intact.grow_to(@surveys + 1, [])
  swap(edit @intact[@surveys], edit survey.intact)
  @surveys += 1
}

// Works out which losses grew back, once all the surveys have been added. A cell was seen intact
// again if it's still standing, or if it was lost again.
pub fn History.find_regrowth(edit self) {
  claim @seen == old @seen and @wanted == old @wanted

  var seen_later = copy @standing
  for edit loss in reverse @losses {
    loss.regrown = loss.cells & seen_later[loss.word]
    seen_later[loss.word] |= loss.cells
  }
}

pub inline fn History.outline(self, word: Size) -> Outline {
  claim every cell in 0..64 { result.shows(cell, story_of(@seen, word, cell)) } by {
    stories.intact_is_standing_or_lost(story_of(@seen, word, cell), @seen.size)
  }

  Outline {
    lost: @lost[word],
    ever_intact: @standing[word] | @lost[word],
    ever_cleared: @ever_cleared[word],
    cleared_at_start: @cleared_at_start[word],
    intact_at_end: @intact[@surveys - 1][word],
  }
}
