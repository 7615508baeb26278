// The plain version of a page of patches, which gives every cell to the libraries as text.
import csv
import unicode
import ./cases { Case }
import ./grid { Grid, per_metre }
import ./patches { Kind, Patch }

type Metres = Decimal(6)

fn metres(micrometres: Int) -> Text { Metres.units(micrometres).text().without_trailing_zeros() }

fn hectares(grid: Grid, cells: Size) -> Text {
  square_metre = i128(per_metre) * per_metre
  area = Int((i128(cells) * grid.cell_width * grid.cell_height + square_metre / 2) / square_metre)
  "{area / 10_000}.{(area % 10_000).zero_pad(4)}"
}

const columns: List<Text> = [
  "patch", "category", "loss", "last_intact", "first_cleared", "permits", "cells", "hectares",
  "regrown_cells", "west", "south", "east", "north",
]

pub fn patch_row(case: Case, number: Int, kind: Kind, patch: Patch) -> List<Text> {
  grid = case.grid
  [
    "{number}",
    kind.category.name,
    if kind.is_repeat { "repeat" } else { "first" },
    "{case.dates[kind.last_intact]}",
    "{case.dates[kind.first_cleared]}",
    Set.of(patch.permits.map(permit => case.permits[permit].id)).keys().join(", "),
    "{patch.cells}",
    hectares(grid, patch.cells),
    "{patch.regrown}",
    metres(grid.corner.east + patch.bounds.left * grid.cell_width),
    metres(grid.corner.north - patch.bounds.bottom * grid.cell_height),
    metres(grid.corner.east + patch.bounds.right * grid.cell_width),
    metres(grid.corner.north - patch.bounds.top * grid.cell_height),
  ]
}

// The row for small patches that add up to this one.
pub fn small_row(case: Case, kind: Kind, sum: Patch) -> List<Text> {
  var row = patch_row(case, 0, kind, sum)
  (row[0], row[3], row[4], row[5]) = ("small", "", "", "")
  row
}

pub fn csv_lines(zone: Str, rows: [List<Text>]) -> Text {
  formats = (["zone"] + columns).map(name => {
    if name is "zone" | "permits" { csv.ColumnFormat.words } else { :general }
  })

  var writer = csv.Writer.for_people(',', formats, line_ending: :lf)
  for row in rows {
    writer.write_cell(zone)
    for cell in row { writer.write_cell(cell) }
    writer.end_row()
  }

  writer.take_text()
}

pub fn aligned(rows: [List<Text>]) -> Text {
  sides = List.filled_by(columns.size, at => if at < 6 { unicode.Align.left } else { :right })
  unicode.format_table([copy columns] + rows, sides)
}
