// What a run counts. It's given a list of subjects, and makes one finding for each.
import ./cases { Case }

// Whether only totals are wanted, or patches too.
pub type Detail = totals | patches

// One zone, by its position in the case, or all the zones together.
pub type Subject = zone(Size, Detail) | together

pub fn Subject.detail(self) -> Detail {
  match self {
    :zone(_, detail) => detail
    :together => :totals
  }
}

// Zones may overlap. A cell is in all of them together if it's in any.
pub spec fn Subject.has(self, case: Case, row: Int, column: Int) -> Bool {
  match self {
    :zone(at, _) => at < case.zones.size and case.zones[at].has(case.grid, row, column)
    :together => any zone in case.zones { zone.has(case.grid, row, column) }
  }
}

// The list opens with every zone, in order. That lets a layout put all the zones together from the
// cells that it has just found for each, and not draw their outlines again.
pub spec fn opens_with_zones(subjects: [Subject], case: Case) -> Bool {
  opaque
  case.zones.size <= subjects.size
    and every at in 0..case.zones.size { subjects[at] is :zone(zone, _) and zone == at }
}

pub fn each_zone(case: Case, detail: Detail) -> List<Subject> {
  claim result.size == case.zones.size
    and every at, subject in result { subject == :zone(at, detail) }

  List.filled_by(case.zones.size, at => Subject.zone(at, detail))
}
