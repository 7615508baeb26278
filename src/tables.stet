// Writes the findings out, as a report to read or as CSV.
import csv
import parallel
import unicode
import ./cases { Case }
import ./categories { Category }
import ./findings { Finding }
import ./grid { Grid, per_metre }
import ./patches { Cursor, Group, Kind, Patch }
import ./tallies { Bounds }

type Metres = Decimal(6)

fn metres(micrometres: Int) -> Text { Metres.units(micrometres).text().without_trailing_zeros() }

// Rounded to the nearest square metre.
fn hectares(grid: Grid, cells: Size) -> Text {
  square_metre = i128(per_metre) * per_metre
  area = Int((i128(cells) * grid.cell_width * grid.cell_height + square_metre / 2) / square_metre)
  "{area / 10_000}.{(area % 10_000).zero_pad(4)}"
}

const edge_names: List<Text> = ["west", "south", "east", "north"]

fn edges(grid: Grid, bounds: Bounds?) -> List<Text> {
  box = bounds else return ["", "", "", ""]
  [
    metres(grid.corner.east + box.left * grid.cell_width),
    metres(grid.corner.north - box.bottom * grid.cell_height),
    metres(grid.corner.east + box.right * grid.cell_width),
    metres(grid.corner.north - box.top * grid.cell_height),
  ]
}

const category_columns: List<Text> = ["category", "cells", "hectares"] + edge_names

fn category_rows(grid: Grid, finding: Finding) -> List<List<Text>> {
  var rows = Category.all.map(category => {
    tally = finding.tallies[Int(category)]
    var row: List<Text> = [category.name, "{tally.cells}", hectares(grid, tally.cells)]
    row + edges(grid, tally.bounds)
  })

  rows.push(["total", "{finding.cells}", hectares(grid, finding.cells), "", "", "", ""])
  rows
}

const patch_columns: List<Text> = [
  "patch", "category", "loss", "last_intact", "first_cleared", "permits", "cells", "hectares",
  "regrown_cells",
] + edge_names

fn patch_row(case: Case, number: Int, kind: Kind, patch: Patch) -> List<Text> {
  var row: List<Text> = [
    "{number}",
    kind.category.name,
    if kind.is_repeat { "repeat" } else { "first" },
    "{case.dates[kind.last_intact]}",
    "{case.dates[kind.first_cleared]}",
    Set.of(patch.permits.map(permit => case.permits[permit].id)).keys().join(", "),
    "{patch.cells}",
    hectares(case.grid, patch.cells),
    "{patch.regrown}",
  ]

  row + edges(case.grid, patch.bounds)
}

const page_rows = 1000
const pages_at_once = 64

// Noisy grids can give millions of patches, so their rows are made a page at a time, on all cores.
fn write_patch_pages<E>(
  case: Case,
  groups: [Group],
  format: pure fn(List<List<Text>>) -> Text,
  add: fn([u8]) fails E,
) {
  var cursor = Cursor {}, patches = List<(Kind, Patch)>()
  for first in 0..groups.sum(group => group.size()) by page_rows * pages_at_once {
    patches.clear()
    cursor.advance(
      groups,
      page_rows * pages_at_once,
      (kind, take patch) => patches.push((kind, patch)),
    )
    pages = parallel.filled_by(patches.size.ceil_div(page_rows), number => {
      start = number * page_rows
      page = patches[start..].first_items(page_rows)
      format(
        List.filled_by(
          page.size,
          at => patch_row(case, first + start + at + 1, page[at].0, page[at].1),
        )
      )
    })

    for page in pages { add(page) }
  }
}

// The files are for spreadsheets, so a name that one would run or convert is marked as text.
fn csv_lines(columns: [Text], zone: Str, rows: [List<Text>]) -> Text {
  formats = (["zone"] + columns).map(name => {
    if name is "zone" | "permits" { csv.ColumnFormat.words } else { :general }
  })

  var writer = csv.Writer.for_people(',', formats, line_ending: :lf)
  for row in rows {
    writer.write_cell(zone)
    for cell in row { writer.write_cell(cell) }
    writer.end_row()
  }

  writer.take_text()
}

pub fn write_zones_csv<E>(case: Case, findings: [Finding], add: fn([u8]) fails E) {
  add("zone,{category_columns.join(",")}\n")
  for zone, finding in findings {
    add(csv_lines(category_columns, case.zones[zone].name, category_rows(case.grid, finding)))
  }
}

pub fn write_patches_csv<E>(case: Case, findings: [Finding], add: fn([u8]) fails E) {
  add("zone,{patch_columns.join(",")}\n")
  for zone, finding in findings {
    name = case.zones[zone].name
    write_patch_pages(case, finding.groups, rows => csv_lines(patch_columns, name, rows), add)
  }
}

// The first columns are words, and the rest are numbers.
fn aligned(rows: [List<Text>], word_columns: Size) -> Text {
  sides =
    List.filled_by(rows[0].size, at => if at < word_columns { unicode.Align.left } else { :right })
  unicode.format_table(rows, sides)
}

pub fn write_report<E>(case: Case, findings: [Finding], add: fn([u8]) fails E) {
  Case { grid, dates, .. } = case
  add("Surveys: {dates.size}, from {dates[0]} to {dates[dates.size - 1]}\n")
  add("Cells: {metres(grid.cell_width)} m by {metres(grid.cell_height)} m\n")
  add("Intact: a vegetation value of {case.intact_from} or more\n")
  for zone, finding in findings {
    add("\n" + aligned([["Zone: {case.zones[zone].name}"]], 1) + "\n")
    add(aligned([copy category_columns] + category_rows(grid, finding), 1))
    if finding.groups.is_empty() { add("\nNo clearing was seen.\n") }
    write_patch_pages(
      case,
      finding.groups,
      rows => "\n" + aligned([copy patch_columns] + rows, 6),
      add,
    )
  }

  add("\n" + aligned(Category.all.map(category => [category.name, category.meaning]), 2))
  add("\nHidden ground is not counted as clearing. Each cell is counted once, by its first loss.\n")
}
