// What a cell's sightings mean, in the words of README.md. Only claims use these. A cell's story
// has its look in each survey, earliest first.

pub spec type Look = intact | cleared | hidden

pub spec fn was_ever(story: [Look], look: Look) -> Bool {
  any survey in 0..story.size { story[survey] == look }
}

// The cell was seen intact in one of the first `surveys`, and seen cleared in a later one of them.
pub spec fn is_lost_by(story: [Look], surveys: Int) -> Bool {
  opaque
  any later in 0..min(surveys, story.size) {
    story[later] is :cleared and any earlier in 0..later { story[earlier] is :intact }
  }
}

pub spec fn is_lost(story: [Look]) -> Bool { is_lost_by(story, story.size) }

// The cell was seen intact and seen cleared by these two surveys, and not seen in between.
pub spec fn is_loss(story: [Look], last_intact: Int, first_cleared: Int) -> Bool {
  0 <= last_intact < first_cleared < story.size
    and story[last_intact] is :intact
    and story[first_cleared] is :cleared
    and every between in last_intact + 1..first_cleared { story[between] is :hidden }
}

// The cell was intact when it was last seen before this survey.
pub spec fn is_standing(story: [Look], survey: Int) -> Bool {
  0 < survey <= story.size
    and story[survey - 1] is not :cleared
    and (story[survey - 1] is :intact or is_standing(story, survey - 1))
}

pub proof fn intact_is_standing_or_lost(story: [Look], surveys: Int) {
  require 0 <= surveys <= story.size
  claim (is_standing(story, surveys) or is_lost_by(story, surveys))
    == any survey in 0..surveys { story[survey] is :intact }
}

pub proof fn loss_needs_standing(story: [Look], survey: Int) {
  require 0 <= survey < story.size
  claim is_lost_by(story, survey + 1)
    == (is_lost_by(story, survey) or is_standing(story, survey) and story[survey] is :cleared)
  claim every earlier in 0..survey {
    if is_loss(story, earlier, survey) { is_standing(story, survey) }
  }
}

// A later survey changes nothing that the earlier ones showed.
pub proof fn past_is_kept(story: [Look], look: Look) {
  claim is_standing(story + [look], story.size) == is_standing(story, story.size)
  claim every survey in 0..=story.size {
    is_lost_by(story + [look], survey) == is_lost_by(story, survey)
  }

  claim every later in 0..story.size {
    every earlier in 0..later {
      is_loss(story + [look], earlier, later) == is_loss(story, earlier, later)
    }
  }
}

spec fn last_seen(story: [Look], surveys: Int) -> Int {
  require 0 <= surveys <= story.size
  claim -1 <= result < surveys and every later in result + 1..surveys { story[later] is :hidden }
  claim if is_standing(story, surveys) { result >= 0 and story[result] is :intact }

  if surveys == 0 or story[surveys - 1] is not :hidden { return surveys - 1 }
  last_seen(story, surveys - 1)
}

spec fn first_loss_by(story: [Look], surveys: Int) -> (Int, Int) {
  require 0 <= surveys <= story.size
  claim if is_lost_by(story, surveys) {
    is_loss(story, result.0, result.1) and not is_lost_by(story, result.1)
  }

  if surveys == 0 { return (0, 0) }
  proof loss_needs_standing(story, surveys - 1)
  if is_lost_by(story, surveys - 1) { return first_loss_by(story, surveys - 1) }
  (last_seen(story, surveys - 1), surveys - 1)
}

// The surveys that last saw a lost cell intact and first saw it cleared, the first time that it was
// lost.
pub spec fn first_loss(story: [Look]) -> (Int, Int) {
  opaque

  claim if is_lost(story) {
    is_loss(story, result.0, result.1) and not is_lost_by(story, result.1)
  }

  first_loss_by(story, story.size)
}

pub proof fn one_loss_is_first(story: [Look], last_intact: Int, first_cleared: Int) {
  require is_loss(story, last_intact, first_cleared)
  claim is_lost(story)
  claim is_lost_by(story, first_cleared) or first_loss(story) == (last_intact, first_cleared)
}
