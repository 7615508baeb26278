// Writes a page of patches, as CSV or as an aligned table. There may be millions of rows, so the
// libraries only lay out the words, which rows share, and the numbers are written directly.
import csv
import unicode
import ./cases { Case }
import ./figures { edge_names, edges, put_hectares, put_metres }
import ./grid { Grid, per_metre }
import ./patches { Kind, Patch, Section, Small }

pub const columns: List<Text> = [
  "patch", "category", "loss", "last_intact", "first_cleared", "permits", "cells", "hectares",
  "regrown_cells",
] + edge_names

// Some of a zone's listed patches, and then some of its rows of small ones.
pub data Page { zone: Size, is_first: Bool, sections: List<Section>, small: List<Small> }

fn Page.size(self) -> Size { @sections.sum(section => section.patches.size) + @small.size }

fn loss_word(is_repeat: Bool) -> Str {
  if is_repeat { "repeat" } else { "first" }
}

fn kind_words(case: Case, kind: Kind) -> List<Text> {
  [
    kind.category.name,
    loss_word(kind.is_repeat),
    "{case.dates[kind.last_intact]}",
    "{case.dates[kind.first_cleared]}",
  ]
}

// A zone has only a few of these rows, so they're laid out from plain text.
fn small_row(grid: Grid, small: Small) -> List<Text> {
  var row: List<Text> = ["small", small.category.name, loss_word(small.is_repeat), "", "", ""]
  row.extend(["{small.cells}", figures.hectares(grid, small.cells), "{small.regrown}"])
  row + edges(grid, small.bounds).map(figures.metres)
}

fn permit_ids(case: Case, permits: [Size]) -> Text {
  if permits is [only] { return case.permits[only].id }
  Set.of(permits.map(permit => case.permits[permit].id)).keys().join(", ")
}

// Some cells of a CSV row, each with a comma after it. Once the library meets a cell that isn't
// plain text, it quotes the rest of the row, and `quotes_rest` says whether it has.
data Cells { text: Text, quotes_rest: Bool }

fn csv_cells(cells: [Text], format: csv.ColumnFormat, is_quoted: Bool) -> Cells {
  formats = [csv.ColumnFormat.general] + cells.map(_ => format)
  var writer = csv.Writer.for_people(',', formats, line_ending: :lf)
  writer.write_cell(if is_quoted { "-0" } else { "0" })
  for cell in cells { writer.write_cell(cell) }
  writer.write_cell("0")
  writer.end_row()
  line = writer.take_text()
  quotes_rest = line.ends_with("\"\n")
  (_, some(rest)) = line.cut(',') else panic("the line has several cells")
  Cells { text: rest.trim_suffix(if quotes_rest { "\"0\"\n" } else { "0\n" }), quotes_rest }
}

inline fn put_csv_cell(edit out: List<u8>, is_quoted: Bool, put: fn(edit List<u8>)) {
  if is_quoted { out.push('"') }
  put(edit out)
  if is_quoted { out.push('"') }
  out.push(',')
}

fn put_csv_sizes(edit out: List<u8>, grid: Grid, cells: Size, regrown: Size, is_quoted: Bool) {
  put_csv_cell(edit out, is_quoted, (edit to) => to.extend_number(cells, 10))
  put_csv_cell(edit out, is_quoted, (edit to) => put_hectares(edit to, grid, cells))
  put_csv_cell(edit out, is_quoted, (edit to) => to.extend_number(regrown, 10))
}

// Nearly every row of a noisy case is a single cell that no permit touched. This returns what such
// rows have between their number and their edges, by their regrown cells.
fn common_middles(put: fn(edit List<u8>, Size)) -> List<List<u8>> {
  List.filled_by(2, regrown => {
    var middle = List<u8>()
    put(edit middle, regrown)
    middle
  })
}

fn is_common(patch: Patch) -> Bool { patch.cells == 1 and patch.permits.is_empty() }

// The files are for spreadsheets, so a name that one would run or convert is marked as text.
pub fn put_csv(edit out: List<u8>, case: Case, page: Page) {
  zone = csv_cells([case.zones[page.zone].name], :words, false)
  out.reserve(page.size() * (zone.text.size + 100))
  for section in page.sections {
    words = csv_cells(kind_words(case, section.kind), :general, zone.quotes_rest)
    no_permits = csv_cells([""], :words, words.quotes_rest)
    middles = common_middles((edit middle, regrown) => {
      middle.extend(words.text + no_permits.text)
      put_csv_sizes(edit middle, case.grid, 1, regrown, no_permits.quotes_rest)
    })

    for (number, patch) in section.patches {
      out.extend(zone.text)
      put_csv_cell(edit out, zone.quotes_rest, (edit to) => to.extend_number(number, 10))
      var is_quoted = no_permits.quotes_rest
      if is_common(patch) {
        out.extend(middles[patch.regrown])
      } else {
        out.extend(words.text)
        if patch.permits.is_empty() {
          out.extend(no_permits.text)
        } else {
          permits = csv_cells([permit_ids(case, patch.permits)], :words, words.quotes_rest)
          out.extend(permits.text)
          is_quoted = permits.quotes_rest
        }

        put_csv_sizes(edit out, case.grid, patch.cells, patch.regrown, is_quoted)
      }

      for edge in edges(case.grid, patch.bounds) {
        is_quoted = is_quoted or edge < 0  // A minus sign isn't plain text.
        put_csv_cell(edit out, is_quoted, (edit to) => put_metres(edit to, edge))
      }

      out[out.size - 1] = '\n'
    }
  }

  for small in page.small {
    out.extend(zone.text + csv_cells(small_row(case.grid, small), :general, zone.quotes_rest).text)
    out[out.size - 1] = '\n'
  }
}

// Text that's safe to show in a table, and how many of a terminal's columns it takes.
data Label { text: Text, width: Size }

fn Label.of(take text: Text) -> Label {
  if text.bytes.all(byte => ' ' <= byte <= '~') { return Label { width: text.size, text } }
  table_text = unicode.format_table([[text, "|"], ["", "|"]], [])
  (line, some(blank)) = table_text.cut('\n') else panic("the table has two rows")
  Label { text: line.trim_suffix("  |"), width: blank.trim_suffix("  |\n").size }
}

// The columns before this one are words, and are aligned left.
const first_number_column = 6
const first_edge_column = 9
const gap = 2

type Widths = [Size; 13]

// `labels` are those of the patches that have permits.
fn Page.widths(self, case: Case, labels: [Label]) -> Widths {
  var widths: Widths = [0; 13]
  for at, name in columns { widths[at] = name.size }
  for small in @small {
    for at, cell in small_row(case.grid, small) { widths[at] = max(widths[at], cell.size) }
  }

  (last_number, _) = @sections.last()?.patches.last() else return widths
  widths[0] = max(widths[0], "{last_number}".size)
  for label in labels { widths[5] = max(widths[5], label.width) }

  var cells: Size = 0, regrown: Size = 0
  var lowest = [Int.max_value(); 4], highest = [Int.min_value(); 4]
  for section in @sections {
    for at, word in kind_words(case, section.kind) {
      widths[1 + at] = max(widths[1 + at], word.size)
    }

    for (_, patch) in section.patches {
      (cells, regrown) = (max(cells, patch.cells), max(regrown, patch.regrown))
      for at, edge in edges(case.grid, patch.bounds) {
        (lowest[at], highest[at]) = (min(lowest[at], edge), max(highest[at], edge))
      }
    }
  }

  widths[6] = max(widths[6], "{cells}".size)
  widths[7] = max(widths[7], figures.hectares(case.grid, cells).size)
  widths[8] = max(widths[8], "{regrown}".size)

  // Of whole numbers, the lowest or the highest is the widest. A fraction can make any the widest.
  var scratch = List<u8>()
  if is_in_whole_metres(case.grid) {
    widen_edges(edit widths, lowest, edit scratch)
    widen_edges(edit widths, highest, edit scratch)
  } else {
    for section in @sections {
      for (_, patch) in section.patches {
        widen_edges(edit widths, edges(case.grid, patch.bounds), edit scratch)
      }
    }
  }

  widths
}

fn is_in_whole_metres(grid: Grid) -> Bool {
  [grid.corner.east, grid.corner.north, grid.cell_width, grid.cell_height].all(
    length => length % per_metre == 0
  )
}

fn widen_edges(edit widths: Widths, edges: [Int; 4], edit scratch: List<u8>) {
  for at, edge in edges {
    scratch.clear()
    put_metres(edit scratch, edge)
    widths[first_edge_column + at] = max(widths[first_edge_column + at], scratch.size)
  }
}

fn put_left(edit out: List<u8>, text: Str, padding: Int) {
  out.extend(text)
  out.grow_by(padding, ' ')
}

// Writes the gap before a column, and then a cell that's aligned right.
inline fn put_right(edit out: List<u8>, width: Size, put: fn(edit List<u8>)) {
  out.extend("  ")
  start = out.size
  put(edit out)
  padding = start + width - out.size
  if padding != 0 {
    out.grow_by(padding, ' ')
    out[start..].rotate_right(padding)
  }
}

fn put_aligned_sizes(edit out: List<u8>, grid: Grid, widths: Widths, cells: Size, regrown: Size) {
  put_right(edit out, widths[6], (edit to) => to.extend_number(cells, 10))
  put_right(edit out, widths[7], (edit to) => put_hectares(edit to, grid, cells))
  put_right(edit out, widths[8], (edit to) => to.extend_number(regrown, 10))
}

// The cells have to be ASCII.
fn put_aligned_row(edit out: List<u8>, widths: Widths, cells: [Text]) {
  for at, cell in cells {
    if at >= first_number_column {
      put_right(edit out, widths[at], (edit to) => to.extend(cell))
    } else {
      put_left(edit out, if at == 0 { cell } else { "  {cell}" }, widths[at] - cell.size)
    }
  }

  out.push('\n')
}

// Lays the page out under its heading, as `unicode.format_table` would.
pub fn put_aligned(edit out: List<u8>, case: Case, page: Page) {
  var labels = List<Label>()
  for section in page.sections {
    for (_, patch) in section.patches {
      if not patch.permits.is_empty() { labels.push(Label.of(permit_ids(case, patch.permits))) }
    }
  }

  widths = page.widths(case, labels)
  out.reserve((page.size() + 1) * widths.sum(width => width + gap))
  put_aligned_row(edit out, widths, columns)
  var next_label = 0
  for section in page.sections {
    var words = List<u8>()
    for at, word in kind_words(case, section.kind) {
      put_left(edit words, word, widths[1 + at] - word.size + gap)
    }

    middles = common_middles((edit middle, regrown) => {
      middle.extend(words)
      middle.grow_by(widths[5], ' ')
      put_aligned_sizes(edit middle, case.grid, widths, 1, regrown)
    })

    for (number, patch) in section.patches {
      start = out.size
      out.extend_number(number, 10)
      while out.size < start + widths[0] + gap { out.push(' ') }
      if is_common(patch) {
        out.extend(middles[patch.regrown])
      } else {
        out.extend(words)
        if patch.permits.is_empty() {
          out.grow_by(widths[5], ' ')
        } else {
          put_left(edit out, labels[next_label].text, widths[5] - labels[next_label].width)
          next_label += 1
        }

        put_aligned_sizes(edit out, case.grid, widths, patch.cells, patch.regrown)
      }

      for at, edge in edges(case.grid, patch.bounds) {
        put_right(edit out, widths[first_edge_column + at], (edit to) => put_metres(edit to, edge))
      }

      out.push('\n')
    }
  }

  for small in page.small {
    put_aligned_row(edit out, widths, small_row(case.grid, small))
  }
}
