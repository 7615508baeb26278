// Why taking a word through one more survey keeps a History's claims.
part of history

// What `look_ahead` knows of a cell once it has seen the surveys before `next`.
spec fn is_followed(
  story: [Look],
  needed: Int,
  survey: Int,
  next: Int,
  is_open: Bool,
  is_confirmed: Bool,
  to_go: Int,
) -> Bool {
  if not 0 <= survey < story.size { return false }
  length = row_length(story, story[survey], survey)
  if is_open {
    not is_confirmed
      and is_unbroken(story, survey, next)
      and length == needed - 1 - to_go + row_length(story, story[survey], next)
  } else {
    is_confirmed == (length >= needed)
      and (is_confirmed or not is_unbroken(story, survey, story.size))
  }
}

proof fn cell_follows(story: [Look], needed: Int, survey: Int) {
  require 0 <= survey < story.size

  spec dips = ground(story, needed, survey) is :standing and story[survey] is :cleared
  spec falls = dips and row_length(story, :cleared, survey) >= needed
  spec is_falling = dips
    and not falls
    and is_unbroken(story, survey, story.size)
    and not is_unconfirmed_by(story, needed, survey)

  claim is_lost_at(story, needed, survey) == falls
  claim is_lost_by(story, needed, survey + 1) == (is_lost_by(story, needed, survey) or falls)
  claim is_unconfirmed_by(story, needed, survey + 1)
    == (is_unconfirmed_by(story, needed, survey) or is_falling)
  claim if falls or is_falling { last_look(story, survey) is :intact }
  claim if is_falling {
    is_unconfirmed(story, needed) and is_never_intact_from(story, survey)
  }

  stories.standing_has_a_short_row(story, needed, survey)
  stays_unconfirmed(story, needed, survey + 1, story.size)
}

proof fn stays_unconfirmed(story: [Look], needed: Int, surveys: Int, later: Int) {
  require 0 <= surveys <= later <= story.size
  claim if is_unconfirmed_by(story, needed, surveys) { is_unconfirmed_by(story, needed, later) }

  if surveys < later {
    stays_unconfirmed(story, needed, surveys, later - 1)
    stories.standing_has_a_short_row(story, needed, later - 1)
  }
}

proof fn word_follows(
  state: WordState,
  seen: [Sighted],
  needed: Int,
  survey: Int,
  word: Int,
  endings: Endings,
  fallen: u64,
  falling: u64,
) {
  require 0 <= survey < seen.size,
    0 <= word < seen[survey].intact.size,
    are_sound(seen, seen[survey].intact.size)
  require is_state_after(state, seen, needed, word, survey)
  require endings.are_of(
    seen,
    needed,
    survey,
    word,
    (state.standing & seen[survey].cleared[word]) | (state.bare & seen[survey].intact[word]),
  )
  require fallen == state.standing & endings.confirmed,
    falling == state.standing & endings.unfinished & ~state.unconfirmed_loss

  claim every cell in 0..64 {
    story = story_of(seen, word, cell)
    has_bit(fallen, cell) == is_lost_at(story, needed, survey)
      and has_bit(state.confirmed_loss | fallen, cell) == is_lost_by(story, needed, survey + 1)
      and has_bit(state.unconfirmed_loss | falling, cell)
        == is_unconfirmed_by(story, needed, survey + 1)
      and (not has_bit(fallen | falling, cell)
        or story[survey] is :cleared and last_look(story, survey) is :intact)
      and (not has_bit(falling, cell)
        or is_unconfirmed(story, needed) and is_never_intact_from(story, survey))
  } by {
    cell_follows(story_of(seen, word, cell), needed, survey)
  }
}

// A survey that shows nothing new of a word changes none of its cells.
proof fn word_is_kept(
  state: WordState,
  seen: [Sighted],
  needed: Int,
  survey: Int,
  word: Int,
  wanted: u64,
  losses: [Loss],
) {
  require 0 <= survey < seen.size,
    0 <= word < seen[survey].intact.size,
    are_sound(seen, seen[survey].intact.size)
  require is_state_after(state, seen, needed, word, survey)
  require (seen[survey].intact[word] & ~state.standing) | (seen[survey].cleared[word] & ~state.bare)
    == 0
  claim is_state_after(state, seen, needed, word, survey + 1)
  claim are_listed(seen, needed, survey, word, wanted, losses)

  prove every cell in 0..64 {
    story = story_of(seen, word, cell)
    state.shows(cell, story, needed, survey + 1) and not is_lost_at(story, needed, survey)
  } by {
    cell_follows(story_of(seen, word, cell), needed, survey)
  }
}
