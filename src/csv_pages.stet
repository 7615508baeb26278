// Writes a page of patches as CSV.
import csv
import ./cases { Case }
import ./figures { edges, put_hectares, put_metres }
import ./grid { Grid }
import ./pages { Page, common_middles, is_common, kind_words, permit_ids, small_row }

// Some cells of a CSV row, each with a comma after it. Once the library meets a cell that isn't
// plain text, it quotes the rest of the row, and `quotes_rest` says whether it has.
data Cells { text: Text, quotes_rest: Bool }

// The library only writes whole rows, and can't be told or asked whether it's quoting. So the cells
// go between two stand-ins, which are then cut off. The first stands for the row so far, and has a
// minus sign to start the quoting if `is_quoted`. The last is plain, so it only gets quotes if the
// rest of the row would.
fn csv_cells(cells: [Text], format: csv.ColumnFormat, is_quoted: Bool) -> Cells {
  formats = [csv.ColumnFormat.general] + cells.map(_ => format)
  var writer = csv.Writer.for_people(',', formats, line_ending: :lf)
  writer.write_cell(if is_quoted { "-0" } else { "0" })
  for cell in cells { writer.write_cell(cell) }
  writer.write_cell("0")
  writer.end_row()
  line = writer.take_text()
  quotes_rest = line.ends_with("\"\n")
  (_, some(rest)) = line.cut(',') else panic("the line has several cells")
  Cells { text: rest.trim_suffix(if quotes_rest { "\"0\"\n" } else { "0\n" }), quotes_rest }
}

inline fn put_csv_cell(edit out: List<u8>, is_quoted: Bool, put: fn(edit List<u8>)) {
  if is_quoted { out.push('"') }
  put(edit out)
  if is_quoted { out.push('"') }
  out.push(',')
}

fn put_csv_sizes(edit out: List<u8>, grid: Grid, cells: Size, regrown: Size, is_quoted: Bool) {
  put_csv_cell(edit out, is_quoted, (edit to) => to.extend_number(cells, 10))
  put_csv_cell(edit out, is_quoted, (edit to) => put_hectares(edit to, grid, cells))
  put_csv_cell(edit out, is_quoted, (edit to) => to.extend_number(regrown, 10))
}

// The files are for spreadsheets, so a name that one would run or convert is marked as text.
pub fn put_csv(edit out: List<u8>, case: Case, page: Page) {
  zone = csv_cells([case.zones[page.zone].name], :words, false)
  out.reserve(page.size() * (zone.text.size + 100))
  for section in page.sections {
    words = csv_cells(kind_words(case, section.kind), :general, zone.quotes_rest)
    no_permits = csv_cells([""], :words, words.quotes_rest)
    middles = common_middles((edit middle, regrown) => {
      middle.extend(words.text + no_permits.text)
      put_csv_sizes(edit middle, case.grid, 1, regrown, no_permits.quotes_rest)
    })

    for (number, patch) in section.patches {
      out.extend(zone.text)
      put_csv_cell(edit out, zone.quotes_rest, (edit to) => to.extend_number(number, 10))
      var is_quoted = no_permits.quotes_rest
      if is_common(patch) {
        out.extend(middles[patch.regrown])
      } else {
        out.extend(words.text)
        if patch.permits.is_empty() {
          out.extend(no_permits.text)
        } else {
          permits = csv_cells([permit_ids(case, patch.permits)], :words, words.quotes_rest)
          out.extend(permits.text)
          is_quoted = permits.quotes_rest
        }

        put_csv_sizes(edit out, case.grid, patch.cells, patch.regrown, is_quoted)
      }

      for edge in edges(case.grid, patch.bounds) {
        is_quoted = is_quoted or edge < 0  // A minus sign isn't plain text.
        put_csv_cell(edit out, is_quoted, (edit to) => put_metres(edit to, edge))
      }

      out[out.size - 1] = '\n'
    }
  }

  for small in page.small {
    out.extend(zone.text + csv_cells(small_row(case.grid, small), :general, zone.quotes_rest).text)
    out[out.size - 1] = '\n'
  }
}
