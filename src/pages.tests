import sim
import time
import ./cases { Permit, Zone }
import ./categories { Category }
import ./csv_pages { put_csv }
import ./grid { Point, per_metre }
import ./permits { Period }
import ./plain_tables
import ./polygons { Polygon }
import ./report_pages { put_aligned }
import ./tallies { Bounds }

// These are what a spreadsheet or a terminal treats specially.
const pieces: List<Text> = [
  "Ridge",
  "CP-17",
  "007",
  "12",
  "1E5",
  "true",
  " ",
  ",",
  ";",
  "\"",
  "'",
  "=",
  "-",
  "+",
  "@",
  "|",
  "\t",
  "\n",
  "\r",
  "\u{7f}",
  "é",
  "e\u{301}",
  "森",
  "\u{200f}",
  "\u{202e}",
  "\u{200d}",
  "👩",
]

fn any_name(other: Text) -> Text {
  if Sim.below(8) == 0 and not other.is_blank() { return other }
  name = List.filled_by(1 + Sim.below(3), _ => sim.one_of(pieces)).join("")
  if name.is_blank() { "A{name}" } else { name }
}

fn any_case(other_name: Text) -> Case {
  corners = [0, -1, -500_000, -30 * per_metre, 999_990 * per_metre, 8_000_000_123_400]
  sides = [10 * per_metre, per_metre, 12_500_000, 10_001, 30_000 * per_metre]
  Case {
    grid: Grid {
      corner: Point { east: sim.one_of(corners), north: sim.one_of(corners) },
      cell_width: sim.one_of(sides),
      cell_height: sim.one_of(sides),
      columns: 2000,
      rows: 2000,
    },
    intact_from: 1,
    dates: ["0001-01-01", "2024-02-29", "9999-12-31"].filter_map(text => time.Date.parse(text)),
    zones: [Zone { name: any_name(other_name), parts: [] }],
    permits: List.filled_by(3, _ => {
      Permit {
        id: any_name(other_name),
        period: Period { first: 0, last: 1 },
        area: Polygon { rings: [] },
      }
    }),
  }
}

fn any_patch() -> Patch {
  (left, top) = (Sim.below(sim.one_of([4, 1000])), Sim.below(sim.one_of([4, 1000])))
  cells = sim.one_of([1, 1, 1, 2, 99, 123_456])
  Patch {
    first_column: left,
    cells,
    bounds: Bounds { left, top, right: left + min(cells, 500), bottom: top + min(cells, 500) },
    regrown: sim.one_of([0, cells]),
    permits: [Size(0), 1, 2].filter(_ => Sim.below(5) == 0),
  }
}

fn any_kind() -> Kind {
  first_cleared = 1 + Sim.below(2)
  Kind {
    first_cleared,
    last_intact: Sim.below(first_cleared),
    is_repeat: Sim.below(2) == 0,
    category: Category.all[Sim.below(4)],
  }
}

test "a page is written as the libraries would write it" (name: Text) {
  case = any_case(name)
  var page = Page { zone: 0, finding: 0, is_first: true, sections: [], small: [] }
  var number = sim.one_of([0, 8, 99_997, 123_456_789]), rows = List<List<Text>>()
  for _ in 0..Sim.below(4) {
    var section = Section { kind: any_kind(), patches: [] }
    for _ in 0..1 + Sim.below(4) {
      number += sim.one_of([1, 1, 5])
      patch = any_patch()
      rows.push(plain_tables.patch_row(case, number, section.kind, patch))
      section.patches.push((number, patch))
    }

    page.sections.push(section)
  }

  for _ in 0..Sim.below(3) {
    (kind, patch) = (any_kind(), any_patch())
    Patch { cells, regrown, bounds, .. } = patch
    rows.push(plain_tables.small_row(case, kind, patch))
    page.small.push(Small {
      is_repeat: kind.is_repeat,
      category: kind.category,
      cells,
      regrown,
      bounds,
    })
  }

  var as_csv = List<u8>(), as_table = List<u8>()
  put_csv(edit as_csv, case, page)
  put_aligned(edit as_table, case, page)
  expect as_csv.utf8_lossy() == plain_tables.csv_lines(case.zones[0].name, rows)
  expect as_table.utf8_lossy() == plain_tables.aligned(rows)
}
