// What a cell's sightings mean, in the words of README.md. Only claims use these. A cell's story
// has its look in each survey, earliest first, and `needed` sightings in a row confirm a change.

part proofs/stories

pub spec type Look = intact | cleared | hidden

// How many sightings in a row have this look, from this survey on. Hidden surveys neither lengthen
// the row nor break it.
pub spec fn row_length(story: [Look], look: Look, survey: Int) -> Int {
  decreases story.size - survey
  claim result >= 0

  if not 0 <= survey < story.size { return 0 }
  if story[survey] is :hidden { return row_length(story, look, survey + 1) }
  if story[survey] == look { 1 + row_length(story, look, survey + 1) } else { 0 }
}

// No survey before `end` breaks the row that this one is in.
pub spec fn is_unbroken(story: [Look], survey: Int, end: Int) -> Bool {
  0 <= survey
    and end <= story.size
    and every later in survey..end { story[later] is :hidden or story[later] == story[survey] }
}

pub spec type Ground = unseen | standing | bare

// What the cell is after the first `surveys`. Its first sighting is taken on trust, and a later one
// only if it begins a long enough row. So a change dates from the start of its row.
pub spec fn ground(story: [Look], needed: Int, surveys: Int) -> Ground {
  claim if 0 <= surveys <= story.size {
    (result is :unseen) == every survey in 0..surveys { story[survey] is :hidden }
  }

  if not 0 < surveys <= story.size { return :unseen }
  (before, look) = (ground(story, needed, surveys - 1), story[surveys - 1])
  if look is :hidden { return before }
  if before is not :unseen and row_length(story, look, surveys - 1) < needed { return before }
  if look is :intact { :standing } else { :bare }
}

// The cell's last sighting in the first `surveys`, or :hidden if it has had none.
pub spec fn last_look(story: [Look], surveys: Int) -> Look {
  if not 0 < surveys <= story.size { return :hidden }
  if story[surveys - 1] is :hidden { last_look(story, surveys - 1) } else { story[surveys - 1] }
}

// A confirmed loss begins with this survey.
pub spec fn is_lost_at(story: [Look], needed: Int, survey: Int) -> Bool {
  ground(story, needed, survey) is :standing and ground(story, needed, survey + 1) is :bare
}

pub spec fn is_lost_by(story: [Look], needed: Int, surveys: Int) -> Bool {
  opaque
  any survey in 0..surveys { is_lost_at(story, needed, survey) }
}

pub spec fn is_lost(story: [Look], needed: Int) -> Bool { is_lost_by(story, needed, story.size) }

// The cell was seen intact and seen cleared by these two surveys, and not seen in between.
pub spec fn is_dip(story: [Look], last_intact: Int, first_cleared: Int) -> Bool {
  0 <= last_intact < first_cleared < story.size
    and story[last_intact] is :intact
    and story[first_cleared] is :cleared
    and every between in last_intact + 1..first_cleared { story[between] is :hidden }
}

// These two surveys are the dates of a confirmed loss.
pub spec fn is_loss(story: [Look], needed: Int, last_intact: Int, first_cleared: Int) -> Bool {
  is_dip(story, last_intact, first_cleared) and is_lost_at(story, needed, first_cleared)
}

pub spec fn is_never_intact_from(story: [Look], survey: Int) -> Bool {
  every later in max(survey, 0)..story.size { story[later] is not :intact }
}

// An unconfirmed loss begins in the first `surveys`.
pub spec fn is_unconfirmed_by(story: [Look], needed: Int, surveys: Int) -> Bool {
  ground(story, needed, surveys) is :standing
    and last_look(story, surveys) is :cleared
    and is_never_intact_from(story, surveys)
}

// The cell is standing, and was cleared when it was last seen.
pub spec fn is_unconfirmed(story: [Look], needed: Int) -> Bool {
  is_unconfirmed_by(story, needed, story.size)
}

// If a standing cell has been seen cleared since it was last seen intact, that row is too short.
pub proof fn standing_has_a_short_row(story: [Look], needed: Int, surveys: Int) {
  require 0 <= surveys <= story.size
  claim if ground(story, needed, surveys) is :standing {
    last_look(story, surveys) is :intact
      or last_look(story, surveys) is :cleared and row_length(story, :cleared, surveys) < needed
  }
}

spec fn last_seen(story: [Look], surveys: Int) -> Int {
  require 0 <= surveys <= story.size
  claim -1 <= result < surveys and every later in result + 1..surveys { story[later] is :hidden }
  claim if last_look(story, surveys) is :intact { result >= 0 and story[result] is :intact }

  if surveys == 0 or story[surveys - 1] is not :hidden { return surveys - 1 }
  last_seen(story, surveys - 1)
}

spec fn first_loss_by(story: [Look], needed: Int, surveys: Int) -> (Int, Int) {
  require 0 <= surveys <= story.size
  claim if is_lost_by(story, needed, surveys) {
    is_loss(story, needed, result.0, result.1) and not is_lost_by(story, needed, result.1)
  }

  if surveys == 0 { return (0, 0) }
  proof standing_has_a_short_row(story, needed, surveys - 1)
  if is_lost_by(story, needed, surveys - 1) { return first_loss_by(story, needed, surveys - 1) }
  (last_seen(story, surveys - 1), surveys - 1)
}

// The surveys that last saw a lost cell intact and first saw it cleared, in its first confirmed
// loss.
pub spec fn first_loss(story: [Look], needed: Int) -> (Int, Int) {
  opaque

  claim if is_lost(story, needed) {
    is_loss(story, needed, result.0, result.1) and not is_lost_by(story, needed, result.1)
  }

  first_loss_by(story, needed, story.size)
}

// A confirmed loss with none before it has just the dates that `first_loss` gives. No other proof
// calls this. It checks the rules themselves: a cell's category goes by its first loss, so there
// mustn't be two pairs of dates which that could mean.
pub proof fn one_loss_is_first(story: [Look], needed: Int, last_intact: Int, first_cleared: Int) {
  require is_loss(story, needed, last_intact, first_cleared)
  claim is_lost(story, needed)
  claim is_lost_by(story, needed, first_cleared)
    or first_loss(story, needed) == (last_intact, first_cleared)
}

// From `first` up to `end`, just `needed` surveys saw the cell, and they all saw it like this.
pub spec fn is_row(story: [Look], look: Look, needed: Int, first: Int, end: Int) -> Bool {
  0 <= first <= end <= story.size
    and story[first..end].count(it => it is not :hidden) == needed
    and every survey in first..end { story[survey] is :hidden or story[survey] == look }
}

pub spec fn begins_row(story: [Look], look: Look, needed: Int, first: Int) -> Bool {
  opaque
  any end in first..=story.size { is_row(story, look, needed, first, end) }
}

// A cell has a confirmed loss exactly if it was standing, and enough sightings in a row then showed
// it cleared. So cloud confirms nothing, and a passing dip is no loss.
pub proof fn loss_takes_a_row(story: [Look], needed: Int) {
  require needed >= 1
  claim is_lost(story, needed) == any first in 0..story.size {
    ground(story, needed, first) is :standing and begins_row(story, :cleared, needed, first)
  }

  prove every first in 0..story.size {
    begins_row(story, :cleared, needed, first) == (row_length(story, :cleared, first) >= needed)
  } by {
    row_is_counted(story, :cleared, needed, first)
  }

  prove every first in 0..story.size {
    if ground(story, needed, first) is :standing and row_length(story, :cleared, first) >= needed {
      is_lost(story, needed)
    }
  } by {
    long_row_is_a_loss(story, needed, first)
  }
}

// Ground that was cleared when it was first seen is never standing, and so is never lost, unless
// enough sightings in a row showed it intact. An old paddock that greens up once isn't accused.
pub proof fn regrowth_takes_a_row(story: [Look], needed: Int, first_seen: Int, surveys: Int) {
  require needed >= 1, 0 <= surveys <= story.size
  require 0 <= first_seen < story.size,
    story[first_seen] is :cleared,
    every survey in 0..first_seen { story[survey] is :hidden }
  claim if ground(story, needed, surveys) is :standing {
    any first in 0..surveys { begins_row(story, :intact, needed, first) }
  }

  if surveys > 0 {
    regrowth_takes_a_row(story, needed, first_seen, surveys - 1)
    row_is_counted(story, :intact, needed, surveys - 1)
  }
}

// If one sighting is enough, a cell is lost exactly if one survey saw it intact and a later one saw
// it cleared, and every dip is a confirmed loss.
pub proof fn one_sighting_confirms_all(story: [Look]) {
  claim is_lost(story, 1) == any later in 0..story.size {
    story[later] is :cleared and any earlier in 0..later { story[earlier] is :intact }
  }

  claim every later in 0..story.size {
    every earlier in 0..later {
      is_loss(story, 1, earlier, later) == is_dip(story, earlier, later)
    }
  }

  claim not is_unconfirmed(story, 1)

  one_sighting_is_followed(story, story.size)
}
