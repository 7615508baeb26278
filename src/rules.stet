// Which category a cell belongs in, by README.md's rules, for one cell and one day at a time. Only
// claims use these.
import ./bands { Files }
import ./cases { Case }
import ./categories { Category, later_tally, tally_count }
import ./polygons { Place, is_in_cell }
import ./sightings { Legend }
import ./stories { Look, first_loss, is_loss, is_lost, is_lost_by }
import ./subjects { Subject }
import ./totals { Totals }

pub spec fn day_of(case: Case, survey: Int) -> Int {
  if 0 <= survey < case.dates.size { case.dates[survey].day_number() } else { 0 }
}

// The verdict on a cell that was lost between these two surveys.
pub spec fn verdict(
  case: Case,
  row: Int,
  column: Int,
  last_intact: Int,
  first_cleared: Int,
) -> Category {
  opaque

  claim result is :unpermitted | :uncertain | :permitted

  (first, last) = (day_of(case, last_intact), day_of(case, first_cleared))
  if every day in first..=last { not case.is_touched_on(row, column, day) } { return :unpermitted }
  if every day in first..=last { case.is_covered_on(row, column, day) } {
    :permitted
  } else {
    :uncertain
  }
}

// A lost cell goes by its first confirmed loss.
pub spec fn category_of(case: Case, row: Int, column: Int, story: [Look]) -> Category {
  needed = case.confirm_sightings
  if is_lost(story, needed) {
    return verdict(case, row, column, first_loss(story, needed).0, first_loss(story, needed).1)
  }

  if Category.unconfirmed.fits(story, needed) { return :unconfirmed }
  if Category.intact.fits(story, needed) { return :intact }
  if Category.already_cleared.fits(story, needed) { return :already_cleared }
  if Category.hidden_after_intact.fits(story, needed) { return :hidden_after_intact }
  if Category.hidden_before_cleared.fits(story, needed) {
    :hidden_before_cleared
  } else {
    :never_seen
  }
}

// The cell has a confirmed loss, after its first, that was unpermitted.
pub spec fn has_unpermitted_repeat(case: Case, row: Int, column: Int, story: [Look]) -> Bool {
  opaque
  any first_cleared in 0..story.size {
    is_lost_by(story, case.confirm_sightings, first_cleared)
      and any last_intact in 0..first_cleared {
        is_loss(story, case.confirm_sightings, last_intact, first_cleared)
          and verdict(case, row, column, last_intact, first_cleared) is :unpermitted
      }
  }
}

// A cell is in its category's tally, and may be in that of unpermitted_later too.
pub spec fn is_in_tally(case: Case, row: Int, column: Int, story: [Look], tally: Int) -> Bool {
  category = category_of(case, row, column, story)
  if tally != later_tally { return tally == Int(category) }
  category is :permitted | :uncertain and has_unpermitted_repeat(case, row, column, story)
}

// What each survey's files say of a cell.
pub spec fn story_in(files: Files, legends: [Legend], at: Int) -> [Look] {
  opaque

  claim result.size == legends.size
  claim every survey in 0..legends.size {
    result[survey] == files.look(survey, legends[survey], at)
  }

  range_list(0, legends.size).map(survey => files.look(survey, legends[survey], at))
}

// The rules put a cell in this tally, going by its own bytes in the files.
pub spec fn is_tallied_in(
  files: Files,
  legends: [Legend],
  case: Case,
  row: Int,
  column: Int,
  tally: Int,
) -> Bool {
  opaque
  is_in_tally(case, row, column, story_in(files, legends, row * case.grid.columns + column), tally)
}

// Each of the subject's cells in these rows is counted once in its own category, and once in
// unpermitted_later if it belongs there. Nothing else is.
pub spec fn is_plain_count(
  totals: Totals,
  subject: Subject,
  first: Int,
  end: Int,
  case: Case,
  legends: [Legend],
  files: Files,
) -> Bool {
  every tally in 0..tally_count {
    every row: Int {
      every column: Int {
        totals.times(tally, row, column) == Int(
          first <= row < end
            and subject.has(case, row, column)
            and is_tallied_in(files, legends, case, row, column, tally)
        )
      }
    }
  }
}

// A cell is in the category that its story fits, and one that wasn't lost fits no other. So the
// order of the tests above makes no difference, and cloud never counts as clearing.
pub proof fn one_category_fits(case: Case, row: Int, column: Int, story: [Look]) {
  require story.size > 0
  claim category_of(case, row, column, story).fits(story, case.confirm_sightings)
  claim every category: Category {
    if category.fits(story, case.confirm_sightings) and not is_lost(story, case.confirm_sightings) {
      category == category_of(case, row, column, story)
    }
  }
}

// Nobody is accused who had a permit for any point of the cell, on any day from one sighting to the
// other.
pub proof fn unpermitted_had_no_permit(
  case: Case,
  row: Int,
  column: Int,
  last_intact: Int,
  first_cleared: Int,
  place: Place,
) {
  require verdict(case, row, column, last_intact, first_cleared) is :unpermitted
  require 0 <= column < case.grid.columns, is_in_cell(place, case.grid, row, column)
  claim every permit in case.permits {
    every day in day_of(case, last_intact)..=day_of(case, first_cleared) {
      not (permit.period.first <= day <= permit.period.last
        and permit.area.contains(case.grid, place))
    }
  } by {
    if not permit.area.cuts(case.grid, row, column) {
      polygons.uncut_cell_is_like_its_centre(permit.area, case.grid, row, column, place)
    }
  }
}

// Nobody is excused unless they had a permit for every point of the cell, on every one of those
// days.
pub proof fn permitted_had_a_permit(
  case: Case,
  row: Int,
  column: Int,
  last_intact: Int,
  first_cleared: Int,
  place: Place,
) {
  require verdict(case, row, column, last_intact, first_cleared) is :permitted
  require is_in_cell(place, case.grid, row, column)
  claim every day in day_of(case, last_intact)..=day_of(case, first_cleared) {
    any permit in case.permits {
      permit.period.first <= day <= permit.period.last and permit.area.contains(case.grid, place)
    }
  } by {
    prove every permit in case.permits {
      if permit.fills(case.grid, row, column) { permit.area.contains(case.grid, place) }
    } by {
      polygons.uncut_cell_is_like_its_centre(permit.area, case.grid, row, column, place)
    }
  }
}
