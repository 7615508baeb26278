// Writes the findings out, as a report to read or as CSV. Each function passes its text to `write`
// in pieces, along with the `out` that it was given and then returns.
import cores
import csv
import unicode
import ./cases { Case }
import ./categories { tally_kinds }
import ./csv_pages { put_csv }
import ./figures { edge_names, hectares, metres }
import ./findings { Finding }
import ./grid { Grid }
import ./pages { Page }
import ./patches { Cursor, Excerpt }
import ./report_pages { put_aligned }
import ./tallies { Bounds, Tally }

fn edges(grid: Grid, bounds: Bounds?) -> List<Text> {
  figures.edges(grid, bounds else return ["", "", "", ""]).map(metres)
}

const category_columns: List<Text> = ["category", "cells", "hectares"] + edge_names

fn tally_row(grid: Grid, name: Str, tally: Tally) -> List<Text> {
  var row: List<Text> = [name, "{tally.cells}", hectares(grid, tally.cells)]
  row + edges(grid, tally.bounds)
}

// The total comes after the tallies that add up to it.
fn category_rows(grid: Grid, finding: Finding) -> List<List<Text>> {
  var above = List<List<Text>>(), below = List<List<Text>>()
  for at, kind in tally_kinds {
    edit rows = if kind.is_in_total { above } else { below }
    rows.push(tally_row(grid, kind.name, finding.tallies[at]))
  }

  above.push(tally_row(grid, "total", Tally { cells: finding.cells }))
  above.append(below)
  above
}

const page_rows = 1000

// Where the next page starts.
data Pager { finding: Size = 0, is_first: Bool = true, cursor: Cursor = Cursor.new() }

// Only zones have pages, and a zone with no patches has one empty page.
fn Pager.next(edit self, case: Case, findings: [Finding]) -> Page? {
  while findings.get(@finding) is some(finding) {
    :zone(zone, _) = finding.subject else {
      @finding += 1
      continue
    }

    Excerpt { sections, small } = @cursor.advance(finding.groups, case.list_from_cells, page_rows)
    page = Page { zone, finding: @finding, is_first: @is_first, sections, small }
    @is_first = false
    if @cursor.is_at_end(finding.groups) { self = Pager { finding: @finding + 1 } }
    return page
  }

  none
}

// Pages are laid out on all cores, while earlier ones are being written.
fn write_pages<S: Owned, E: Copy>(
  case: Case,
  findings: [Finding],
  put: concurrent fn(edit List<u8>, Page),
  take out: S,
  write: concurrent fn(edit S, [u8]) fails E,
) -> S {
  (written, _) = cores.fold_stream(
    Pager {},
    (edit pager) => pager.next(case, findings),
    :in_order,
    out,
    (take page) => {
      var text = List<u8>()
      put(edit text, page)
      text
    },
    (edit to, take text) => write(edit to, text),
  )

  written
}

// Excel garbles any letter outside ASCII unless the file begins with a byte-order mark. Some other
// readers trip on the mark, so it's left out where no name needs it.
fn csv_heading(case: Case, columns: [Text]) -> Text {
  is_ascii = case.zones.all(zone => zone.name.is_ascii())
    and case.permits.all(permit => permit.id.is_ascii())
  mark = if is_ascii { "" } else { "\u{feff}" }
  "{mark}zone,{columns.join(",")}\n"
}

// The file is for spreadsheets, so a name that one would run or convert is marked as text.
pub fn write_zones_csv<S: Owned, E: Copy>(
  case: Case,
  findings: [Finding],
  take out: S,
  write: concurrent fn(edit S, [u8]) fails E,
) -> S {
  var writer = csv.Writer.for_people(',', [:words], line_ending: :lf)
  for finding in findings {
    :zone(zone, _) = finding.subject else continue
    for row in category_rows(case.grid, finding) {
      writer.write_cell(case.zones[zone].name)
      for cell in row { writer.write_cell(cell) }
      writer.end_row()
    }
  }

  write(edit out, csv_heading(case, category_columns) + writer.take_text())
  out
}

// This table has no names in it, so it never needs a byte-order mark.
pub fn write_together_csv<S: Owned, E: Copy>(
  grid: Grid,
  findings: [Finding],
  take out: S,
  write: concurrent fn(edit S, [u8]) fails E,
) -> S {
  var writer = csv.Writer.for_people(',', line_ending: :lf)
  writer.write_row(category_columns)
  for finding in findings {
    if finding.subject is not :together { continue }
    for row in category_rows(grid, finding) { writer.write_row(row) }
  }

  write(edit out, writer.take_text())
  out
}

pub fn write_patches_csv<S: Owned, E: Copy>(
  case: Case,
  findings: [Finding],
  take out: S,
  write: concurrent fn(edit S, [u8]) fails E,
) -> S {
  write(edit out, csv_heading(case, pages.column_names))
  write_pages(case, findings, (edit text, page) => put_csv(edit text, case, page), out, write)
}

// The first columns are words, and the rest are numbers.
fn aligned(rows: [List<Text>], word_columns: Size) -> Text {
  sides =
    List.filled_by(rows[0].size, at => if at < word_columns { unicode.Align.left } else { :right })
  unicode.format_table(rows, sides)
}

fn category_table(grid: Grid, heading: Str, finding: Finding) -> Text {
  "\n"
    + aligned([[heading]], 1)
    + "\n"
    + aligned([copy category_columns] + category_rows(grid, finding), 1)
}

fn put_report_page(edit text: List<u8>, case: Case, finding: Finding, page: Page) {
  if page.is_first {
    text.extend(category_table(case.grid, "Zone: {case.zones[page.zone].name}", finding))
  }

  text.push('\n')
  if finding.cells == 0 {
    text.extend("No cell has its centre in this zone, so nothing was counted.\n")
  } else if finding.groups.is_empty() {
    text.extend(
      if case.confirm_sightings > 1 {
        "No lasting clearing was seen.\n"
      } else {
        "No clearing was seen.\n"
      }
    )
  } else {
    put_aligned(edit text, case, page)
  }
}

const max_listed_permits = 10

fn stray_permits_line(ids: [Text]) -> Text {
  if ids.is_empty() { return "" }
  listed = ids.first_items(max_listed_permits).join(", ")
  more = if ids.size > max_listed_permits { ", ..." } else { "" }
  aligned([["Permits with an area wholly off the grids: {ids.size} ({listed}{more})"]], 1)
}

pub fn write_report<S: Owned, E: Copy>(
  case: Case,
  stray_permits: [Text],
  findings: [Finding],
  take out: S,
  write: concurrent fn(edit S, [u8]) fails E,
) -> S {
  Case { grid, dates, .. } = case
  write(edit out, "Surveys: {dates.size}, from {dates[0]} to {dates[dates.size - 1]}\n")
  write(edit out, "Cells: {metres(grid.cell_width)} m by {metres(grid.cell_height)} m\n")
  write(edit out, "Intact: a vegetation value of {case.intact_from} or more\n")
  write(edit out, stray_permits_line(stray_permits))
  write(edit out, "Sightings in a row that confirm a change: {case.confirm_sightings}\n")
  write(edit out, "Fewest cells in a listed patch: {case.list_from_cells}\n")
  for finding in findings {
    if finding.subject is not :together { continue }
    write(edit out, category_table(grid, "All {case.zones.size} zones together", finding))
  }

  out = write_pages(
    case,
    findings,
    (edit text, page) => put_report_page(edit text, case, findings[page.finding], page),
    out,
    write,
  )
  key: List<List<Text>> = tally_kinds.map(kind => [kind.name, kind.meaning])
  write(edit out, "\n" + aligned(key, 2))
  write(
    edit out,
    "\nHidden ground is not counted as clearing. Each cell is counted once, by its first loss.\n",
  )
  out
}
