// Follows a band's cells through the surveys, in the order of their dates.
import masks
import ./sightings { Plane, Sighted }

// Cells of one word that a survey saw intact, and that were cleared when they were next seen.
pub data Loss {
  word: Size,
  last_intact: Size,  // These two are positions among the surveys.
  first_cleared: Size,
  is_repeat: Bool,  // The cells had been lost before, and had grown back.
  cells: u64,
  regrown: u64 = 0,  // Those of the cells that a later survey saw intact again.
}

// What the whole history shows of each cell of a word.
pub data Outline {
  lost: u64,
  ever_intact: u64,
  ever_cleared: u64,
  cleared_at_start: u64,
  intact_at_end: u64,
}

pub fn reset<T: Plain>(edit items: List<T>, size: Size, value: T) {
  items.clear()
  items.grow_to(size, value)
}

spec fn has_cell(plane: [u64], word: Int, cell: Int) -> Bool {
  0 <= word < plane.size and has_bit(plane[word], cell)
}

spec fn was_intact(seen: [Sighted], survey: Int, word: Int, cell: Int) -> Bool {
  0 <= survey < seen.size and has_cell(seen[survey].intact, word, cell)
}

spec fn was_cleared(seen: [Sighted], survey: Int, word: Int, cell: Int) -> Bool {
  0 <= survey < seen.size and has_cell(seen[survey].cleared, word, cell)
}

// Each cell was seen intact and seen cleared by the loss's two surveys, and not seen in between.
spec fn is_witnessed(seen: [Sighted], loss: Loss) -> Bool {
  loss.last_intact < loss.first_cleared < seen.size and every cell in 0..64 {
    if has_bit(loss.cells, cell) {
      was_intact(seen, loss.last_intact, loss.word, cell)
        and was_cleared(seen, loss.first_cleared, loss.word, cell)
        and every between in loss.last_intact + 1..loss.first_cleared {
          not was_intact(seen, between, loss.word, cell)
            and not was_cleared(seen, between, loss.word, cell)
        }
    }
  }
}

// The cell was intact when it was last seen before this survey.
spec fn is_standing(seen: [Sighted], survey: Int, word: Int, cell: Int) -> Bool {
  0 < survey
    and not was_cleared(seen, survey - 1, word, cell)
    and (was_intact(seen, survey - 1, word, cell) or is_standing(seen, survey - 1, word, cell))
}

spec fn are_standing(seen: [Sighted], survey: Int, standing: [u64]) -> Bool {
  every word in 0..standing.size {
    every cell in 0..64 {
      if has_bit(standing[word], cell) { is_standing(seen, survey, word, cell) }
    }
  }
}

spec fn are_kept(seen: [Sighted], surveys: Int, intact: [Plane]) -> Bool {
  surveys <= intact.size
    and surveys <= seen.size
    and every survey in 0..surveys { intact[survey] == seen[survey].intact }
}

pub type History {
  seen: ProofOnly<List<Sighted>> = proof_only([]),  // Every survey that has been added.
  surveys: Size = 0,  // How many have been added.
  intact: List<Plane> = [],  // For each of them.
  standing: Plane = [],  // The cells that were intact when they were last seen.
  pub readonly lost: Plane = [],
  ever_cleared: Plane = [],
  cleared_at_start: Plane = [],
  pub readonly losses: List<Loss> = [],  // By their later survey, and then by word.
}
  claim every loss in @losses { is_witnessed(@seen, loss) }
  claim @seen.size == @surveys and are_kept(@seen, @surveys, @intact)
  claim are_standing(@seen, @surveys, @standing)

pub fn History.new() -> History { History {} }

// Starts on a new band, in the last one's memory.
pub fn History.start(edit self, size: Size) {
  claim @seen.size == 0

  @seen = proof_only([])
  @surveys = 0
  @losses.clear()
  reset(edit @standing, size, 0)
  reset(edit @lost, size, 0)
  reset(edit @ever_cleared, size, 0)
}

// Splits cells that have just been found cleared by the survey that last saw each of them intact.
inline fn add_losses(
  seen: ProofOnly<List<Sighted>>,
  intact: [Plane],
  word: Size,
  fallen: u64,
  is_repeat: Bool,
  edit losses: List<Loss>,
) {
  proved require are_kept(seen, intact.size, intact) and intact.size < seen.size
  proved require every cell in 0..64 {
    if has_bit(fallen, cell) {
      was_cleared(seen, intact.size, word, cell) and is_standing(seen, intact.size, word, cell)
    }
  }

  proved require every loss in losses { is_witnessed(seen, loss) }
  claim every loss in losses { is_witnessed(seen, loss) }

  var undated = fallen, last_intact = intact.size
  while undated != 0 {
    invariant every cell in 0..64 {
      if has_bit(undated, cell) {
        has_bit(fallen, cell)
          and is_standing(seen, last_intact, word, cell)
          and every between in last_intact..intact.size {
            not was_intact(seen, between, word, cell) and not was_cleared(seen, between, word, cell)
          }
      }
    }

    last_intact -= 1
    cells = undated & intact[last_intact][word]
    if cells == 0 { continue }
    losses.push(Loss { word, last_intact, first_cleared: intact.size, is_repeat, cells })
    undated &= ~cells
  }
}

// Has a bit for each of the next 64 words that may have a cell in both planes.
inline fn may_overlap(a: [u64], b: [u64]) -> u64 {
  require a.size == b.size

  if a.size < 64 { return (u64(1) << a.size) - 1 }
  masks.bitmask_x64(k => a[k] & b[k] != 0)
}

// `intact` has the earlier surveys' planes, and `cleared` is the next one's.
simd fn find_losses(
  seen: ProofOnly<List<Sighted>>,
  intact: [Plane],
  cleared: [u64],
  standing: [u64],
  wanted: [u64],
  edit lost: [u64],
  edit losses: List<Loss>,
) {
  proved require are_kept(seen, intact.size, intact) and are_standing(seen, intact.size, standing)
  proved require intact.size < seen.size and cleared == seen[intact.size].cleared
  proved require every loss in losses { is_witnessed(seen, loss) }
  claim every loss in losses { is_witnessed(seen, loss) }

  for first in 0..cleared.size by 64 {
    var words = may_overlap(standing[first..], cleared[first..])
    while words != 0 {
      word = first + masks.first_set_bit(words)
      words = masks.clear_first_set_bit(words)
      (fallen, before) = (standing[word] & cleared[word], lost[word])
      lost[word] = before | fallen
      add_losses(seen, intact, word, fallen & wanted[word] & ~before, false, edit losses)
      add_losses(seen, intact, word, fallen & wanted[word] & before, true, edit losses)
    }
  }
}

simd fn follow(intact: [u64], cleared: [u64], edit standing: [u64], edit ever_cleared: [u64]) {
  require cleared.size == intact.size,
    standing.size == intact.size,
    ever_cleared.size == intact.size
  claim every word in 0..intact.size {
    standing[word] == ((old standing)[word] | intact[word]) & ~cleared[word]
  }

  for word in 0..intact.size {
    standing[word] = (standing[word] | intact[word]) & ~cleared[word]
    ever_cleared[word] |= cleared[word]
  }
}

// Adds the next survey. Only the losses of the `wanted` cells are dated and listed. The survey's
// `intact` is kept, and is swapped for a plane that's free to be used again.
pub fn History.add(edit self, edit survey: Sighted, wanted: [u64]) {
  claim @seen == old @seen + [old survey]

  // Adding a survey doesn't change what the earlier ones showed.
  prove every word in 0..@standing.size {
    every cell in 0..64 {
      is_standing(@seen + [survey], @surveys, word, cell)
        == is_standing(@seen, @surveys, word, cell)
    }
  }

  @seen = proof_only(@seen + [survey])
  find_losses(
    @seen,
    @intact[..@surveys],
    survey.cleared,
    @standing,
    wanted,
    edit @lost,
    edit @losses,
  )
  follow(survey.intact, survey.cleared, edit @standing, edit @ever_cleared)
  if @surveys == 0 { @cleared_at_start = survey.cleared }
  @intact.grow_to(@surveys + 1, [])
  swap(edit @intact[@surveys], edit survey.intact)
  @surveys += 1
}

// Works out which losses grew back, once all the surveys have been added. A cell was seen intact
// again if it's still standing, or if it was lost again.
pub fn History.find_regrowth(edit self) {
  var seen_later = copy @standing
  for edit loss in reverse @losses {
    loss.regrown = loss.cells & seen_later[loss.word]
    seen_later[loss.word] |= loss.cells
  }
}

// Passes on the outline of each of `count` words, with its position among them.
pub inline fn History.each_outline(self, first: Size, count: Size, visit: fn(Size, Outline)) {
  (lost, standing) = (@lost[first..][..count], @standing[first..][..count])
  ever_cleared = @ever_cleared[first..][..count]
  cleared_at_start = @cleared_at_start[first..][..count]
  intact_at_end = @intact[@surveys - 1][first..][..count]
  for at in 0..count {
    visit(at, Outline {
      lost: lost[at],
      ever_intact: standing[at] | lost[at],
      ever_cleared: ever_cleared[at],
      cleared_at_start: cleared_at_start[at],
      intact_at_end: intact_at_end[at],
    })
  }
}
