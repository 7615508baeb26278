// A page of a zone's table of patches, and what its two writers share. There may be millions of
// rows, so both have the libraries lay out only the words, which rows share, and write the numbers
// directly.
import ./cases { Case }
import ./figures { edges }
import ./grid { Grid }
import ./patches { Kind, Patch, Section, Small }

pub table Column | is_number: Bool {
  patch          | false
  category       | false
  loss           | false
  last_intact    | false
  first_cleared  | false
  permits        | false
  cells          | true
  hectares       | true
  regrown_cells  | true
  west           | true
  south          | true
  east           | true
  north          | true
}

pub const column_names: List<Text> = Column.all.map(column => column.name)

// These are in the order of `figures.edges`.
pub const edge_columns = [Column.west, :south, :east, :north]

// Some of a zone's listed patches, and then some of its rows of small ones.
pub data Page {
  zone: Size,  // These two are the zone's positions in the case and among the findings.
  finding: Size,
  is_first: Bool,
  sections: List<Section>,
  small: List<Small>,
}

pub fn Page.size(self) -> Size { @sections.sum(section => section.patches.size) + @small.size }

fn loss_word(is_repeat: Bool) -> Str {
  if is_repeat { "repeat" } else { "first" }
}

pub const kind_columns = [Column.category, :loss, :last_intact, :first_cleared]

// What a patch of this kind has in the `kind_columns`.
pub fn kind_words(case: Case, kind: Kind) -> List<Text> {
  [
    kind.category.name,
    loss_word(kind.is_repeat),
    "{case.dates[kind.last_intact]}",
    "{case.dates[kind.first_cleared]}",
  ]
}

// A zone has only a few of these rows, so they're laid out from plain text.
pub fn small_row(grid: Grid, small: Small) -> List<Text> {
  var row: List<Text> = ["small", small.category.name, loss_word(small.is_repeat), "", "", ""]
  row.extend(["{small.cells}", figures.hectares(grid, small.cells), "{small.regrown}"])
  row + edges(grid, small.bounds).map(figures.metres)
}

pub fn permit_ids(case: Case, permits: [Size]) -> Text {
  if permits is [only] { return case.permits[only].id }
  Set.of(permits.map(permit => case.permits[permit].id)).keys().join(", ")
}

// Nearly every row of a noisy case is a single cell that no permit touched. This returns what such
// rows have between their number and their edges, by their regrown cells.
pub fn common_middles(put: fn(edit List<u8>, Size)) -> List<List<u8>> {
  List.filled_by(2, regrown => {
    var middle = List<u8>()
    put(edit middle, regrown)
    middle
  })
}

pub fn is_common(patch: Patch) -> Bool { patch.cells == 1 and patch.permits.is_empty() }
