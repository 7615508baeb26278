// Follows a band's cells through the surveys, in the order of their dates.
import ./sightings { Plane, Sighted }
import ./stories {
  Look, ground, is_dip, is_lost_at, is_lost_by, is_never_intact_from, is_unbroken, is_unconfirmed,
  is_unconfirmed_by, last_look, row_length,
}

part proofs/history

pub const max_confirm_sightings = 8

// How many sightings in a row it takes to confirm a change.
pub type Needed = Int where 1 <= it <= max_confirm_sightings

// Standing cells of one word that a survey saw intact, and that were cleared from when they were
// next seen.
pub data Loss {
  word: Size,
  last_intact: Size,  // These two are positions among the surveys.
  first_cleared: Size,
  is_repeat: Bool,            // The cells had been lost before, and had grown back.
  is_confirmed: Bool = true,  // Otherwise the surveys ended before their row was long enough.
  cells: u64,
  regrown: u64 = 0,  // Those of the cells that later became standing again.
}

// What the history shows of each cell of a word. A cell is standing or bare once it has been seen.
pub data WordState {
  standing: u64 = 0,
  bare: u64 = 0,
  confirmed_loss: u64 = 0,
  unconfirmed_loss: u64 = 0,  // These cells may have had a confirmed loss too.
  seen_at_start: u64,
  seen_at_end: u64,
}

// The cell has been followed through the first `surveys`.
pub spec fn WordState.shows(self, cell: Int, story: [Look], needed: Int, surveys: Int) -> Bool {
  story.size > 0
    and has_bit(@standing, cell) == (ground(story, needed, surveys) is :standing)
    and has_bit(@bare, cell) == (ground(story, needed, surveys) is :bare)
    and has_bit(@confirmed_loss, cell) == is_lost_by(story, needed, surveys)
    and has_bit(@unconfirmed_loss, cell) == is_unconfirmed_by(story, needed, surveys)
    and has_bit(@seen_at_start, cell) == (story[0] is not :hidden)
    and has_bit(@seen_at_end, cell) == (story[story.size - 1] is not :hidden)
}

pub fn reset<T: Plain>(edit items: List<T>, size: Size, value: T) {
  claim items.size == size and every item in items { identical(item, value) }

  items.clear()
  items.grow_to(size, value)
}

pub spec fn story_of(seen: [Sighted], word: Int, cell: Int) -> [Look] {
  opaque

  claim result.size == seen.size
  claim every survey in 0..seen.size { result[survey] == seen[survey].look(word, cell) }

  seen.map(sighted => sighted.look(word, cell))
}

pub spec fn are_sound(seen: [Sighted], words: Int) -> Bool {
  every sighted in seen { sighted.is_sound(words) }
}

spec fn is_state_after(
  state: WordState,
  seen: [Sighted],
  needed: Int,
  word: Int,
  surveys: Int,
) -> Bool {
  every cell in 0..64 {
    state.shows(cell, story_of(seen, word, cell), needed, surveys)
  }
}

// A loss of this kind begins with the survey.
pub spec fn begins_loss(
  story: [Look],
  needed: Int,
  survey: Int,
  is_confirmed: Bool,
  is_repeat: Bool,
) -> Bool {
  is_repeat == is_lost_by(story, needed, survey)
    and if is_confirmed {
      is_lost_at(story, needed, survey)
    } else {
      is_unconfirmed(story, needed) and is_never_intact_from(story, survey)
    }
}

// Each cell has a loss with just these dates.
pub spec fn is_witnessed(seen: [Sighted], needed: Int, loss: Loss) -> Bool {
  loss.last_intact < loss.first_cleared < seen.size
    and loss.word < seen[loss.last_intact].intact.size
    and every cell in 0..64 {
      if has_bit(loss.cells, cell) {
        story = story_of(seen, loss.word, cell)
        is_dip(story, loss.last_intact, loss.first_cleared)
          and begins_loss(story, needed, loss.first_cleared, loss.is_confirmed, loss.is_repeat)
      }
    }
}

pub spec fn is_listed(losses: [Loss], word: Int, cell: Int, first_cleared: Int) -> Bool {
  any loss in losses {
    loss.word == word
      and loss.is_confirmed
      and loss.first_cleared == first_cleared
      and has_bit(loss.cells, cell)
  }
}

// Every confirmed loss of a word's wanted cells that begins with the survey is listed.
pub spec fn are_listed(
  seen: [Sighted],
  needed: Int,
  survey: Int,
  word: Int,
  wanted: u64,
  losses: [Loss],
) -> Bool {
  every cell in 0..64 {
    if has_bit(wanted, cell) and is_lost_at(story_of(seen, word, cell), needed, survey) {
      is_listed(losses, word, cell, survey)
    }
  }
}

// Every confirmed loss of a wanted cell that begins in the first `surveys` is listed.
pub spec fn misses_none(
  seen: [Sighted],
  needed: Int,
  surveys: Int,
  wanted: [u64],
  losses: [Loss],
) -> Bool {
  every word in 0..wanted.size {
    every survey in 0..surveys { are_listed(seen, needed, survey, word, wanted[word], losses) }
  }
}

pub type History {
  pub readonly seen: ProofOnly<List<Sighted>> = proof_only([]),
  pub readonly needed: ProofOnly<Int> = proof_only(1),
  pub readonly wanted: ProofOnly<Plane> = proof_only([]),  // The cells whose losses are listed.
  pub readonly states: List<WordState> = [],
  pub readonly any_loss: Plane = [],     // The cells with any loss, confirmed or not.
  pub readonly losses: List<Loss> = [],  // By their later survey, and then by word.
}
  // Cloud never counts as clearing, in the totals or in the patches, and no loss is missed.
  claim @states.size == @wanted.size
    and every word, state in @states { is_state_after(state, @seen, @needed, word, @seen.size) }
  claim @any_loss.size == @wanted.size and every word, cells in @any_loss {
    cells == @states[word].confirmed_loss | @states[word].unconfirmed_loss
  }
  claim every loss in @losses { is_witnessed(@seen, @needed, loss) }
  claim misses_none(@seen, @needed, @seen.size, @wanted, @losses)
  claim are_sound(@seen, @wanted.size)

pub fn History.new() -> History { History {} }

// A number from 0 to 7 for each cell of a word.
data Counts { ones: u64, twos: u64, fours: u64 }

spec fn Counts.at(self, cell: Int) -> Int {
  Int(has_bit(@ones, cell)) + 2 * Int(has_bit(@twos, cell)) + 4 * Int(has_bit(@fours, cell))
}

inline fn Counts.all(count: Size) -> Counts {
  require count < 8
  claim every cell in 0..64 { result.at(cell) == count }

  all = u64.max_value()
  Counts {
    ones: if count % 2 == 1 { all } else { 0 },
    twos: if count % 4 >= 2 { all } else { 0 },
    fours: if count >= 4 { all } else { 0 },
  }
}

// Takes one from the count of each of these cells, and returns those that were already at 0.
inline fn Counts.count_down(edit self, cells: u64) -> u64 {
  claim every cell in 0..64 {
    has_bit(result, cell) == (has_bit(cells, cell) and (old self).at(cell) == 0)
      and (has_bit(result, cell) or @at(cell) == (old self).at(cell) - Int(has_bit(cells, cell)))
  }

  @ones ^= cells
  @twos ^= cells & @ones
  @fours ^= cells & @ones & @twos
  cells & @ones & @twos & @fours
}

// How some cells' rows end. Any other was broken before it was long enough.
data Endings { confirmed: u64, unfinished: u64 }

spec fn Endings.are_of(
  self,
  seen: [Sighted],
  needed: Int,
  survey: Int,
  word: Int,
  cells: u64,
) -> Bool {
  0 <= survey < seen.size and every cell in 0..64 {
    story = story_of(seen, word, cell)
    is_long = row_length(story, story[survey], survey) >= needed
    has_bit(@confirmed, cell) == (has_bit(cells, cell) and is_long)
      and has_bit(@unfinished, cell)
        == (has_bit(cells, cell) and not is_long and is_unbroken(story, survey, seen.size))
  }
}

// Follows the row that each of these cells is in, from a survey that saw it.
inline fn look_ahead(
  seen: [Sighted],
  needed: Needed,
  survey: Size,
  word: Size,
  cells: u64,
) -> Endings {
  proved require survey < seen.size
    and word < seen[survey].intact.size
    and are_sound(seen, seen[survey].intact.size)
  proved require every cell in 0..64 {
    if has_bit(cells, cell) { story_of(seen, word, cell)[survey] is not :hidden }
  }

  claim result.are_of(seen, needed, survey, word, cells)

  if needed == 1 { return Endings { confirmed: cells, unfinished: 0 } }
  green = seen[survey].intact[word]
  var open = cells, confirmed: u64 = 0, to_go = Counts.all(needed - 1), next = survey
  while open != 0 and next < seen.size {
    invariant every cell in 0..64 {
      if has_bit(cells, cell) {
        is_followed(
          story_of(seen, word, cell),
          needed,
          survey,
          next,
          has_bit(open, cell),
          has_bit(confirmed, cell),
          to_go.at(cell),
        )
      } else {
        not has_bit(open, cell) and not has_bit(confirmed, cell)
      }
    }

    (intact, cleared) = (seen[next].intact[word], seen[next].cleared[word])
    open &= ~((intact & ~green) | (cleared & green))
    confirmed |= to_go.count_down(open & (intact | cleared))
    open &= ~confirmed
    next += 1
  }

  Endings { confirmed, unfinished: open }
}

// Each of the cells has a loss of this kind that begins with the survey.
spec fn have_fallen(
  seen: [Sighted],
  needed: Int,
  survey: Int,
  word: Int,
  cells: u64,
  is_confirmed: Bool,
  is_repeat: Bool,
) -> Bool {
  0 <= survey < seen.size and every cell in 0..64 {
    if has_bit(cells, cell) {
      story = story_of(seen, word, cell)
      story[survey] is :cleared
        and last_look(story, survey) is :intact
        and begins_loss(story, needed, survey, is_confirmed, is_repeat)
    }
  }
}

// Splits cells that a survey has found cleared by the survey that last saw each of them intact.
inline fn add_losses(
  seen: [Sighted],
  needed: ProofOnly<Int>,
  first_cleared: Size,
  word: Size,
  fallen: u64,
  is_confirmed: Bool,
  is_repeat: Bool,
  edit losses: List<Loss>,
) {
  proved require first_cleared < seen.size
    and word < seen[first_cleared].intact.size
    and are_sound(seen, seen[first_cleared].intact.size)
  proved require have_fallen(seen, needed, first_cleared, word, fallen, is_confirmed, is_repeat)
  proved require every loss in losses { is_witnessed(seen, needed, loss) }
  claim every loss in losses { is_witnessed(seen, needed, loss) }
  claim (old losses).is_prefix_of(losses)
  claim every cell in 0..64 {
    if is_confirmed and has_bit(fallen, cell) { is_listed(losses, word, cell, first_cleared) }
  }

  var undated = fallen, last_intact = first_cleared
  while undated != 0 {
    invariant every cell in 0..64 {
      if has_bit(undated, cell) {
        story = story_of(seen, word, cell)
        has_bit(fallen, cell)
          and last_look(story, last_intact) is :intact
          and every between in last_intact..first_cleared { story[between] is :hidden }
      } else {
        if is_confirmed and has_bit(fallen, cell) { is_listed(losses, word, cell, first_cleared) }
      }
    }

    last_intact -= 1
    cells = undated & seen[last_intact].intact[word]
    if cells == 0 { continue }
    losses.push(Loss { word, last_intact, first_cleared, is_repeat, is_confirmed, cells })
    undated &= ~cells
  }
}

// Takes one word through one survey. A change is made as soon as its row begins, so all the losses
// with the same dates are found together, however long cloud keeps each from being confirmed.
inline fn WordState.follow(
  edit self,
  seen: [Sighted],
  needed: Needed,
  survey: Size,
  word: Size,
  wanted: u64,
  edit losses: List<Loss>,
) {
  proved require survey < seen.size
    and word < seen[survey].intact.size
    and are_sound(seen, seen[survey].intact.size)
  proved require is_state_after(self, seen, needed, word, survey)
  proved require every loss in losses { is_witnessed(seen, needed, loss) }
  claim is_state_after(self, seen, needed, word, survey + 1)
  claim every loss in losses { is_witnessed(seen, needed, loss) }
  claim (old losses).is_prefix_of(losses)
  claim are_listed(seen, needed, survey, word, wanted, losses)

  (intact, cleared) = (seen[survey].intact[word], seen[survey].cleared[word])
  endings = look_ahead(seen, needed, survey, word, (@standing & cleared) | (@bare & intact))
  changed = endings.confirmed
  (fallen, falling) = (@standing & changed, @standing & endings.unfinished & ~@unconfirmed_loss)
  proof word_follows(self, seen, needed, survey, word, endings, fallen, falling)
  for (cells, is_confirmed) in [(fallen & wanted, true), (falling & wanted, false)] {
    add_losses(
      seen,
      proof_only(needed),
      survey,
      word,
      cells & ~@confirmed_loss,
      is_confirmed,
      false,
      edit losses,
    )
    add_losses(
      seen,
      proof_only(needed),
      survey,
      word,
      cells & @confirmed_loss,
      is_confirmed,
      true,
      edit losses,
    )
  }

  unseen = ~(@standing | @bare)
  @standing = (@standing ^ changed) | (unseen & intact)
  @bare = (@bare ^ changed) | (unseen & cleared)
  @confirmed_loss |= fallen
  @unconfirmed_loss |= falling
}

simd fn follow_survey(
  seen: [Sighted],
  needed: Needed,
  survey: Size,
  wanted: [u64],
  edit states: [WordState],
  edit losses: List<Loss>,
) {
  proved require survey < seen.size and states.size == wanted.size and are_sound(seen, wanted.size)
  proved require every word, state in states { is_state_after(state, seen, needed, word, survey) }

  proved require every loss in losses { is_witnessed(seen, needed, loss) }
  claim every word, state in states { is_state_after(state, seen, needed, word, survey + 1) }
  claim every loss in losses { is_witnessed(seen, needed, loss) }
  claim (old losses).is_prefix_of(losses)
  claim every word in 0..wanted.size {
    are_listed(seen, needed, survey, word, wanted[word], losses)
  }

  (intact, cleared) = (seen[survey].intact[..states.size], seen[survey].cleared[..states.size])
  for word, edit state in states {
    invariant every at in 0..states.size {
      is_state_after(states[at], seen, needed, at, survey + Int(at < word))
    }

    invariant every at in 0..word { are_listed(seen, needed, survey, at, wanted[at], losses) }

    // Most words show nothing new.
    if (intact[word] & ~state.standing) | (cleared[word] & ~state.bare) == 0 {
      proof word_is_kept(state, seen, needed, survey, word, wanted[word], losses)
      continue
    }

    state.follow(seen, needed, survey, word, wanted[word], edit losses)
  }
}

// A cell became standing again if it's standing at the end, or if it had another loss.
fn find_regrowth(states: [WordState], edit losses: [Loss]) {
  claim every at, loss in losses { loss == Loss { ..(old losses)[at], regrown: loss.regrown } }

  var stood_later = states.map(state => state.standing)
  for edit loss in reverse losses {
    if loss.is_confirmed { loss.regrown = loss.cells & stood_later[loss.word] }
    stood_later[loss.word] |= loss.cells
  }
}

// Follows a new band, in the last one's memory. `wanted` has a word for each of the band's.
pub fn History.follow(edit self, seen: [Sighted], needed: Needed, wanted: [u64]) {
  require seen.size > 0
  proved require are_sound(seen, wanted.size)
  claim @seen == seen and @needed == needed and @wanted == wanted

  (@seen, @needed, @wanted) = (proof_only(seen), proof_only(needed), proof_only(wanted))
  (first, last) = (seen[0], seen[seen.size - 1])
  @states.clear()
  for word in 0..wanted.size {
    invariant @states.size == word
      and every at, state in @states { is_state_after(state, seen, needed, at, 0) }

    @states.push(WordState {
      seen_at_start: first.intact[word] | first.cleared[word],
      seen_at_end: last.intact[word] | last.cleared[word],
    })
  }

  @losses.clear()
  for survey in 0..seen.size {
    // History's claims hold of the earlier surveys.
    invariant every word, state in @states { is_state_after(state, seen, needed, word, survey) }
    invariant every loss in @losses { is_witnessed(seen, needed, loss) }
    invariant misses_none(seen, needed, survey, wanted, @losses)

    follow_survey(seen, needed, survey, wanted, edit @states, edit @losses)
  }

  find_regrowth(@states, edit @losses)
  @any_loss = @states.map(state => state.confirmed_loss | state.unconfirmed_loss)
}
