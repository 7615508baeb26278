// Why the verdicts on a band's losses are those that the rules give.
part of scanners

spec fn speak_for_loss(covers: [Cover], case: Case, band: Band, loss: Loss) -> Bool {
  every cell in 0..64 {
    if has_bit(loss.cells, cell) {
      speak_for(covers, cell, case, band.row_of(loss.word), band.column_of(loss.word, cell))
    }
  }
}

spec fn are_verdicts_on(verdicts: Verdicts, case: Case, band: Band, loss: Loss) -> Bool {
  have_verdict(verdicts.unpermitted, :unpermitted, case, band, loss)
    and have_verdict(verdicts.uncertain, :uncertain, case, band, loss)
    and have_verdict(verdicts.permitted, :permitted, case, band, loss)
}

proof fn loss_has_covers(covers: [List<Cover>], case: Case, band: Band, past: History, loss: Loss) {
  require are_covers_of(covers, case, band, past.any_loss),
    is_witnessed(past.seen, past.needed, loss),
    loss.is_confirmed
  claim speak_for_loss(covers[loss.word], case, band, loss)

  // Covers are only found for the cells in `lost`, which has every cell of a listed loss.
  prove every cell in 0..64 {
    if has_bit(loss.cells, cell) { has_bit(past.any_loss[loss.word], cell) }
  }
}

proof fn judge_follows_the_rules(
  covers: [Cover],
  case: Case,
  band: Band,
  loss: Loss,
  window: Period,
  verdicts: Verdicts,
) {
  require loss.is_confirmed,
    speak_for_loss(covers, case, band, loss),
    verdicts == permits.judge(loss.cells, window, covers)
  require window.first == rules.day_of(case, loss.last_intact),
    window.last == rules.day_of(case, loss.first_cleared)
  claim are_verdicts_on(verdicts, case, band, loss)

  prove every cell in 0..64 {
    if has_bit(loss.cells, cell) {
      has_bit(verdicts.unpermitted, cell) == (verdict_on(case, band, loss, cell) is :unpermitted)
        and has_bit(verdicts.permitted, cell) == (verdict_on(case, band, loss, cell) is :permitted)
    }
  }
}

proof fn uncovered_loss_is_unpermitted(case: Case, band: Band, loss: Loss) {
  require loss.is_confirmed, speak_for_loss([], case, band, loss)
  claim are_verdicts_on(Verdicts { unpermitted: loss.cells }, case, band, loss)
}

spec fn is_marked_by(
  losses: [Loss],
  category: Category,
  is_repeat: Bool,
  case: Case,
  band: Band,
  word: Int,
  cell: Int,
) -> Bool {
  any loss in losses {
    loss.word == word
      and loss.is_repeat == is_repeat
      and has_bit(loss.cells, cell)
      and verdict_on(case, band, loss, cell) == category
  }
}

spec fn marks_so_far(
  plane: [u64],
  category: Category,
  is_repeat: Bool,
  case: Case,
  band: Band,
  losses: [Loss],
) -> Bool {
  every word in 0..plane.size {
    every cell in 0..64 {
      has_bit(plane[word], cell)
        == is_marked_by(losses, category, is_repeat, case, band, word, cell)
    }
  }
}

// A permitted or uncertain cell is in a permit, so all of its losses were dated.
proof fn cell_is_wanted(case: Case, area: Layout, band: Band, past: History, word: Int, cell: Int) {
  require 0 <= word < past.any_loss.size, 0 <= cell < 64, past.needed == case.confirm_sightings
  require area.has_permits_of(case),
    area.stripe.has_all(band.rows),
    wants_enough(past.wanted, area, band)
  require is_in_a_zone(area.subjects, band, word, cell),
    category_at(case, band, past.seen, word, cell) is :permitted | :uncertain
  claim has_bit(past.wanted[word], cell)

  (row, column) = (band.row_of(word), band.column_of(word, cell))
  (last_intact, first_cleared) = stories.first_loss(story_of(past.seen, word, cell), past.needed)
  unfold category_at(case, band, past.seen, word, cell)
  prove every day in rules.day_of(case, last_intact)..=rules.day_of(case, first_cleared) {
    if case.is_touched_on(row, column, day) { has_bit(past.wanted[word], cell) }
  } by {
    layout.no_permit_is_left_out(area, case, row, column, day)
  }
}

// A wanted cell's confirmed loss is listed with its own dates, and so with its own verdict.
proof fn loss_is_marked(
  case: Case,
  band: Band,
  past: History,
  word: Int,
  cell: Int,
  last_intact: Int,
  first_cleared: Int,
) {
  spec story = story_of(past.seen, word, cell)
  spec verdict =
    rules.verdict(case, band.row_of(word), band.column_of(word, cell), last_intact, first_cleared)
  spec is_repeat = stories.is_lost_by(story, past.needed, first_cleared)

  require 0 <= word < past.wanted.size, 0 <= cell < 64, has_bit(past.wanted[word], cell)
  require stories.is_loss(story, past.needed, last_intact, first_cleared)

  claim is_marked_by(past.losses, verdict, is_repeat, case, band, word, cell)

  prove history.is_listed(past.losses, word, cell, first_cleared)
}

// A loss that wasn't dated is in no permit, so its dates make no difference.
proof fn cell_is_marked(
  category: Category,
  case: Case,
  area: Layout,
  band: Band,
  past: History,
  word: Int,
  cell: Int,
) {
  require category is :permitted | :uncertain, 0 <= word < past.any_loss.size, 0 <= cell < 64
  require area.has_permits_of(case),
    area.stripe.has_all(band.rows),
    wants_enough(past.wanted, area, band),
    past.needed == case.confirm_sightings
  require is_in_a_zone(area.subjects, band, word, cell)
  claim is_marked_by(past.losses, category, false, case, band, word, cell)
    == (category_at(case, band, past.seen, word, cell) == category)

  (row, column, story) =
    (band.row_of(word), band.column_of(word, cell), story_of(past.seen, word, cell))
  (last_intact, first_cleared) = stories.first_loss(story, past.needed)
  prove every loss in past.losses {
    if loss.word == word and loss.is_confirmed and has_bit(loss.cells, cell) {
      stories.is_lost(story, past.needed)
        and (loss.is_repeat
          or loss.last_intact == last_intact and loss.first_cleared == first_cleared)
    }
  }

  if category_at(case, band, past.seen, word, cell) == category {
    cell_is_wanted(case, area, band, past, word, cell)
    loss_is_marked(case, band, past, word, cell, last_intact, first_cleared)
  }
}

proof fn all_are_marked(
  plane: [u64],
  category: Category,
  case: Case,
  area: Layout,
  band: Band,
  past: History,
) {
  require category is :permitted | :uncertain, plane.size == past.any_loss.size
  require area.has_permits_of(case),
    area.stripe.has_all(band.rows),
    wants_enough(past.wanted, area, band),
    past.needed == case.confirm_sightings
  require marks_so_far(plane, category, false, case, band, past.losses)
  claim every word in 0..plane.size {
    every cell in 0..64 {
      if is_in_a_zone(area.subjects, band, word, cell) {
        has_bit(plane[word], cell) == (category_at(case, band, past.seen, word, cell) == category)
      }
    }
  } by {
    cell_is_marked(category, case, area, band, past, word, cell)
  }
}

proof fn repeat_is_marked(
  case: Case,
  area: Layout,
  band: Band,
  past: History,
  word: Int,
  cell: Int,
) {
  spec row = band.row_of(word)
  spec column = band.column_of(word, cell)
  spec story = story_of(past.seen, word, cell)

  require 0 <= word < past.any_loss.size, 0 <= cell < 64, past.needed == case.confirm_sightings
  require area.has_permits_of(case),
    area.stripe.has_all(band.rows),
    wants_enough(past.wanted, area, band)
  require is_in_a_zone(area.subjects, band, word, cell),
    category_at(case, band, past.seen, word, cell) is :permitted | :uncertain

  claim is_marked_by(past.losses, :unpermitted, true, case, band, word, cell)
    == rules.has_unpermitted_repeat(case, row, column, story)

  cell_is_wanted(case, area, band, past, word, cell)
  prove every first_cleared in 0..story.size {
    every last_intact in 0..first_cleared {
      if stories.is_lost_by(story, past.needed, first_cleared)
          and stories.is_loss(story, past.needed, last_intact, first_cleared)
          and rules.verdict(case, row, column, last_intact, first_cleared) is :unpermitted {
        is_marked_by(past.losses, :unpermitted, true, case, band, word, cell)
      }
    }
  } by {
    loss_is_marked(case, band, past, word, cell, last_intact, first_cleared)
  }
}

proof fn all_repeats_are_marked(plane: [u64], case: Case, area: Layout, band: Band, past: History) {
  require plane.size == past.any_loss.size, past.needed == case.confirm_sightings
  require area.has_permits_of(case),
    area.stripe.has_all(band.rows),
    wants_enough(past.wanted, area, band)
  require marks_so_far(plane, :unpermitted, true, case, band, past.losses)
  claim every word in 0..plane.size {
    every cell in 0..64 {
      if is_in_a_zone(area.subjects, band, word, cell)
          and category_at(case, band, past.seen, word, cell) is :permitted | :uncertain {
        has_bit(plane[word], cell) == rules.has_unpermitted_repeat(
          case,
          band.row_of(word),
          band.column_of(word, cell),
          story_of(past.seen, word, cell),
        )
      }
    }
  } by {
    repeat_is_marked(case, area, band, past, word, cell)
  }
}
