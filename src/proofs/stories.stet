// Why the rules for standing and bare ground come down to counting sightings.
part of stories

// Where the row has had `needed` sightings.
spec fn row_end(story: [Look], look: Look, needed: Int, first: Int) -> Int {
  decreases story.size - first
  require 0 <= first <= story.size, needed >= 0
  claim if row_length(story, look, first) >= needed { is_row(story, look, needed, first, result) }

  if needed == 0 or first == story.size { return first }
  row_end(story, look, needed - Int(story[first] is not :hidden), first + 1)
}

proof fn row_is_long(story: [Look], look: Look, needed: Int, first: Int, end: Int) {
  decreases end - first
  require is_row(story, look, needed, first, end)
  claim row_length(story, look, first) >= needed

  if first < end {
    row_is_long(story, look, needed - Int(story[first] is not :hidden), first + 1, end)
  }
}

proof fn row_is_counted(story: [Look], look: Look, needed: Int, first: Int) {
  require 0 <= first <= story.size, needed >= 0
  claim begins_row(story, look, needed, first) == (row_length(story, look, first) >= needed)

  prove every end in first..=story.size {
    if is_row(story, look, needed, first, end) { row_length(story, look, first) >= needed }
  } by {
    row_is_long(story, look, needed, first, end)
  }

  prove if row_length(story, look, first) >= needed {
    is_row(story, look, needed, first, row_end(story, look, needed, first))
  }
}

proof fn long_row_is_a_loss(story: [Look], needed: Int, first: Int) {
  decreases story.size - first
  require ground(story, needed, first) is :standing,
    row_length(story, :cleared, first) >= needed >= 1
  claim is_lost(story, needed)

  if story[first] is :hidden { long_row_is_a_loss(story, needed, first + 1) }
}

proof fn one_sighting_is_followed(story: [Look], surveys: Int) {
  require 0 <= surveys <= story.size
  claim (ground(story, 1, surveys) is :standing) == (last_look(story, surveys) is :intact)
  claim (ground(story, 1, surveys) is :standing or is_lost_by(story, 1, surveys))
    == any survey in 0..surveys { story[survey] is :intact }
  claim is_lost_by(story, 1, surveys) == any later in 0..surveys {
    story[later] is :cleared and any earlier in 0..later { story[earlier] is :intact }
  }

  if surveys > 0 { one_sighting_is_followed(story, surveys - 1) }
}
