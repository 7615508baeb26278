// Writes a page of patches as one of the report's aligned tables.
import unicode
import ./cases { Case }
import ./figures { edges, put_hectares, put_metres }
import ./grid { Grid, per_metre }
import ./pages {
  Column, Page, column_names, common_middles, edge_columns, is_common, kind_columns, kind_words,
  permit_ids, small_row,
}

// Text that's safe to show in a table, and how many of a terminal's columns it takes.
data Label { text: Text, width: Size }

// A label has to be cleaned and measured just as `format_table` does it for the report's other
// tables. So the text is laid out above an empty cell, which is padded with a space for each column
// of its width. The "|" after each is only there because the end of a line isn't padded.
fn Label.of(take text: Text) -> Label {
  if text.bytes.all(byte => ' ' <= byte <= '~') { return Label { width: text.size, text } }
  table_text = unicode.format_table([[text, "|"], ["", "|"]], [])
  (line, some(blank)) = table_text.cut('\n') else panic("the table has two rows")
  Label { text: line.trim_suffix("  |"), width: blank.trim_suffix("  |\n").size }
}

const gap = 2

type Widths { by_column: [Size; Column.all.size] = [0; Column.all.size] }

inline fn Widths.of(self, column: Column) -> Size { @by_column[Int(column)] }

inline fn Widths.fit(edit self, column: Column, width: Size) {
  @by_column[Int(column)] = max(@of(column), width)
}

fn Widths.fit_row(edit self, cells: [Text]) {
  for at, column in Column.all { @fit(column, cells[at].size) }
}

fn Widths.fit_edges(edit self, edges: [Int; 4], edit scratch: List<u8>) {
  for at, edge in edges {
    scratch.clear()
    put_metres(edit scratch, edge)
    @fit(edge_columns[at], scratch.size)
  }
}

// `labels` are those of the patches that have permits.
fn widths_for(page: Page, case: Case, labels: [Label]) -> Widths {
  var widths = Widths {}
  widths.fit_row(column_names)
  for small in page.small { widths.fit_row(small_row(case.grid, small)) }

  (last_number, _) = page.sections.last()?.patches.last() else return widths
  widths.fit(:patch, "{last_number}".size)
  for label in labels { widths.fit(:permits, label.width) }

  var cells: Size = 0, regrown: Size = 0
  var lowest = [Int.max_value(); 4], highest = [Int.min_value(); 4]
  for section in page.sections {
    for at, word in kind_words(case, section.kind) { widths.fit(kind_columns[at], word.size) }

    for (_, patch) in section.patches {
      (cells, regrown) = (max(cells, patch.cells), max(regrown, patch.regrown))
      for at, edge in edges(case.grid, patch.bounds) {
        (lowest[at], highest[at]) = (min(lowest[at], edge), max(highest[at], edge))
      }
    }
  }

  widths.fit(:cells, "{cells}".size)
  widths.fit(:hectares, figures.hectares(case.grid, cells).size)
  widths.fit(:regrown_cells, "{regrown}".size)

  // Of whole numbers, the lowest or the highest is the widest. A fraction can make any the widest.
  var scratch = List<u8>()
  if is_in_whole_metres(case.grid) {
    widths.fit_edges(lowest, edit scratch)
    widths.fit_edges(highest, edit scratch)
  } else {
    for section in page.sections {
      for (_, patch) in section.patches {
        widths.fit_edges(edges(case.grid, patch.bounds), edit scratch)
      }
    }
  }

  widths
}

fn is_in_whole_metres(grid: Grid) -> Bool {
  [grid.corner.east, grid.corner.north, grid.cell_width, grid.cell_height].all(
    length => length % per_metre == 0
  )
}

fn put_left(edit out: List<u8>, text: Str, padding: Int) {
  out.extend(text)
  out.grow_by(padding, ' ')
}

// Writes the gap before a column, and then a cell that's aligned right.
inline fn put_right(edit out: List<u8>, width: Size, put: fn(edit List<u8>)) {
  out.extend("  ")
  start = out.size
  put(edit out)
  padding = start + width - out.size
  if padding != 0 {
    out.grow_by(padding, ' ')
    out[start..].rotate_right(padding)
  }
}

fn put_aligned_sizes(edit out: List<u8>, grid: Grid, widths: Widths, cells: Size, regrown: Size) {
  put_right(edit out, widths.of(:cells), (edit to) => to.extend_number(cells, 10))
  put_right(edit out, widths.of(:hectares), (edit to) => put_hectares(edit to, grid, cells))
  put_right(edit out, widths.of(:regrown_cells), (edit to) => to.extend_number(regrown, 10))
}

// The cells have to be ASCII.
fn put_aligned_row(edit out: List<u8>, widths: Widths, cells: [Text]) {
  for at, column in Column.all {
    (cell, width) = (cells[at], widths.of(column))
    if column.is_number {
      put_right(edit out, width, (edit to) => to.extend(cell))
    } else {
      put_left(edit out, if at == 0 { cell } else { "  {cell}" }, width - cell.size)
    }
  }

  out.push('\n')
}

// Lays the page out under its heading, as `unicode.format_table` would.
pub fn put_aligned(edit out: List<u8>, case: Case, page: Page) {
  var labels = List<Label>()
  for section in page.sections {
    for (_, patch) in section.patches {
      if not patch.permits.is_empty() { labels.push(Label.of(permit_ids(case, patch.permits))) }
    }
  }

  widths = widths_for(page, case, labels)
  out.reserve((page.size() + 1) * widths.by_column.sum(width => width + gap))
  put_aligned_row(edit out, widths, column_names)
  var next_label = 0
  for section in page.sections {
    var words = List<u8>()
    for at, word in kind_words(case, section.kind) {
      put_left(edit words, word, widths.of(kind_columns[at]) - word.size + gap)
    }

    middles = common_middles((edit middle, regrown) => {
      middle.extend(words)
      middle.grow_by(widths.of(:permits), ' ')
      put_aligned_sizes(edit middle, case.grid, widths, 1, regrown)
    })

    for (number, patch) in section.patches {
      start = out.size
      out.extend_number(number, 10)
      while out.size < start + widths.of(:patch) + gap { out.push(' ') }
      if is_common(patch) {
        out.extend(middles[patch.regrown])
      } else {
        out.extend(words)
        if patch.permits.is_empty() {
          out.grow_by(widths.of(:permits), ' ')
        } else {
          put_left(
            edit out,
            labels[next_label].text,
            widths.of(:permits) - labels[next_label].width,
          )
          next_label += 1
        }

        put_aligned_sizes(edit out, case.grid, widths, patch.cells, patch.regrown)
      }

      for at, edge in edges(case.grid, patch.bounds) {
        put_right(edit out, widths.of(edge_columns[at]), (edit to) => put_metres(edit to, edge))
      }

      out.push('\n')
    }
  }

  for small in page.small {
    put_aligned_row(edit out, widths, small_row(case.grid, small))
  }
}
