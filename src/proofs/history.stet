// Why one more survey keeps a History's claims.
part of history

proof fn past_is_kept(seen: [Sighted], survey: Sighted, word: Int, cell: Int) {
  spec before = story_of(seen, word, cell)
  spec after = story_of(seen + [survey], word, cell)
  claim is_standing(after, seen.size) == is_standing(before, seen.size)
  claim every later in 0..=seen.size { is_lost_by(after, later) == is_lost_by(before, later) }
  claim every later in 0..seen.size {
    every earlier in 0..later {
      is_loss(after, earlier, later) == is_loss(before, earlier, later)
    }
  }

  stories.past_is_kept(before, survey.look(word, cell))
}

proof fn planes_are_kept(
  seen: [Sighted],
  survey: Sighted,
  standing: [u64],
  lost: [u64],
  cleared: [u64],
) {
  require are_standing(seen, seen.size, standing),
    are_lost(seen, seen.size, lost),
    were_cleared(seen, seen.size, cleared)
  claim are_standing(seen + [survey], seen.size, standing)
  claim are_lost(seen + [survey], seen.size, lost)
  claim were_cleared(seen + [survey], seen.size, cleared)

  prove every word in 0..max(standing.size, lost.size) {
    every cell in 0..64 {
      is_standing(story_of(seen + [survey], word, cell), seen.size)
          == is_standing(story_of(seen, word, cell), seen.size)
        and is_lost_by(story_of(seen + [survey], word, cell), seen.size)
          == is_lost_by(story_of(seen, word, cell), seen.size)
    }
  }
}

proof fn loss_is_kept(seen: [Sighted], survey: Sighted, loss: Loss) {
  require is_witnessed(seen, loss)
  claim is_witnessed(seen + [survey], loss)

  prove every cell in 0..64 {
    if has_bit(loss.cells, cell) {
      story = story_of(seen + [survey], loss.word, cell)
      is_loss(story, loss.last_intact, loss.first_cleared)
        and loss.is_repeat == is_lost_by(story, loss.first_cleared)
    }
  } by {
    past_is_kept(seen, survey, loss.word, cell)
  }
}

proof fn losses_are_kept(seen: [Sighted], survey: Sighted, wanted: [u64], losses: [Loss]) {
  require every loss in losses { is_witnessed(seen, loss) }
  require misses_none(seen, seen.size, wanted, losses)
  claim every loss in losses { is_witnessed(seen + [survey], loss) } by {
    loss_is_kept(seen, survey, loss)
  }

  claim misses_none(seen + [survey], seen.size, wanted, losses)
}

proof fn lost_follows(seen: [Sighted], survey: Int, standing: [u64], before: [u64], lost: [u64]) {
  require 0 <= survey < seen.size,
    are_standing(seen, survey, standing),
    are_lost(seen, survey, before)
  require are_marked(lost.size, standing, seen[survey].cleared, before, lost)
  claim are_lost(seen, survey + 1, lost)

  prove every word in 0..lost.size {
    every cell in 0..64 {
      has_bit(lost[word], cell) == is_lost_by(story_of(seen, word, cell), survey + 1)
    }
  } by {
    stories.loss_needs_standing(story_of(seen, word, cell), survey)
  }
}

proof fn losses_follow(
  seen: [Sighted],
  survey: Size,
  standing: [u64],
  wanted: Plane,
  before: [Loss],
  losses: [Loss],
) {
  require survey < seen.size, standing.size == wanted.size, are_standing(seen, survey, standing)
  require misses_none(seen, survey, wanted, before), before.is_prefix_of(losses)
  require are_listed(wanted.size, standing, seen[survey].cleared, wanted, survey, losses)
  claim misses_none(seen, survey + 1, wanted, losses)

  prove every word in 0..wanted.size {
    every cell in 0..64 {
      every earlier in 0..survey {
        if has_bit(wanted[word], cell) and is_loss(story_of(seen, word, cell), earlier, survey) {
          is_listed(losses, word, cell, survey)
        }
      }
    }
  }
}

proof fn planes_follow(
  seen: [Sighted],
  survey: Int,
  stood: [u64],
  standing: [u64],
  had: [u64],
  cleared: [u64],
) {
  require 0 <= survey < seen.size, seen[survey].is_sound(standing.size)
  require stood.size == standing.size, had.size == standing.size, cleared.size == standing.size
  require are_standing(seen, survey, stood), were_cleared(seen, survey, had)
  require every word in 0..standing.size {
    standing[word] == (stood[word] | seen[survey].intact[word]) & ~seen[survey].cleared[word]
      and cleared[word] == had[word] | seen[survey].cleared[word]
  }

  claim are_standing(seen, survey + 1, standing)
  claim were_cleared(seen, survey + 1, cleared)
}
