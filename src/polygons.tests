import sim
import ./plain_geometry { any_polygon, box, small_grid }

fn Region.includes(self, row: Int, column: Int) -> Bool {
  @spans.any(span => span.row == row and span.start <= column < span.end)
}

fn picture(region: Region, grid: Grid) -> Text {
  List
    .filled_by(grid.rows, row => {
      List
        .filled_by(grid.columns, column => if region.includes(row, column) { "#" } else { "." })
        .join("")
    })
    .join(" ")
}

const tens = Grid {
  corner: Point { east: 0, north: 30 },
  cell_width: 10,
  cell_height: 10,
  columns: 4,
  rows: 3,
}

const all_rows = Rows { first: 0, end: 3 }

test "a box along the cells' borders cuts none of them" {
  polygon = box(Point { east: 10, north: 30 }, Point { east: 30, north: 10 })
  expect picture(polygon.centre_cells(tens, all_rows), tens) == ".##. .##. ...."
  expect picture(polygon.cut_cells(tens, all_rows), tens) == ".... .... ...."
}

test "a sliver that holds no centre still cuts its cells" {
  polygon = box(Point { east: 11, north: 29 }, Point { east: 12, north: 19 })
  expect picture(polygon.centre_cells(tens, all_rows), tens) == ".... .... ...."
  expect picture(polygon.cut_cells(tens, all_rows), tens) == ".#.. .#.. ...."
}

test "an inner ring is a hole" {
  outer = box(Point { east: 0, north: 30 }, Point { east: 30, north: 0 })
  inner = box(Point { east: 10, north: 20 }, Point { east: 20, north: 10 })
  polygon = Polygon { rings: outer.rings + inner.rings }
  expect picture(polygon.centre_cells(tens, all_rows), tens) == "###. #.#. ###."
}

test "neighbours never share the centres on the line between them" {
  (a, b) = (Point { east: 0, north: 30 }, Point { east: 30, north: 0 })
  upper = Polygon { rings: [[a, b, Point { east: 30, north: 30 }]] }
  lower = Polygon { rings: [[a, b, Point { east: 0, north: 0 }]] }
  expect picture(upper.centre_cells(tens, all_rows), tens) == "###. .##. ..#."
  expect picture(lower.centre_cells(tens, all_rows), tens) == ".... #... ##.."
}

test "the furthest coordinates don't overflow" {
  far = 100_000_000_000_000
  corners = [
    Point { east: -far, north: -far },
    Point { east: far, north: far },
    Point { east: far, north: -far },
  ]
  polygon = Polygon { rings: [corners] }
  expect picture(polygon.centre_cells(tens, all_rows), tens) == "..## .### ####"
  expect picture(polygon.cut_cells(tens, all_rows), tens) == "..#. .#.. #..."
}

test "any polygon covers and cuts the cells that the plain version says" (_seed: u64) {
  cells = small_grid(1 + Sim.below(9), 1 + Sim.below(7))
  polygon = any_polygon(cells)
  first = Sim.below(cells.rows)
  stripe = sim.one_of([
    Rows { first: 0, end: cells.rows },
    Rows { first, end: first + 1 + Sim.below(cells.rows - first) },
  ])
  (centres, cut) = (polygon.centre_cells(cells, stripe), polygon.cut_cells(cells, stripe))
  var has_cells = false
  for row in 0..cells.rows {
    for column in 0..cells.columns {
      has_centre = plain_geometry.has_centre(polygon, cells, row, column)
      is_cut = plain_geometry.cuts(polygon, cells, row, column)
      expect centres.includes(row, column) == (has_centre and stripe.first <= row < stripe.end)
      expect cut.includes(row, column) == (is_cut and stripe.first <= row < stripe.end)
      if has_centre or is_cut {
        has_cells = true
        expect polygon.rows(cells).first <= row < polygon.rows(cells).end
      }
    }
  }

  expect polygon.is_on(cells) == has_cells
}

test "a polygon has the same cells on a map so large that its products need 128 bits" (_seed: u64) {
  small = small_grid(1 + Sim.below(9), 1 + Sim.below(7))
  polygon = any_polygon(small)
  scale = 1_000_000_007
  large = Grid {
    ..small,
    corner: enlarged(small.corner, scale),
    cell_width: small.cell_width * scale,
    cell_height: small.cell_height * scale,
  }

  enlargement = Polygon {
    rings: polygon.rings.map(ring => ring.map(point => enlarged(point, scale))),
  }

  rows = Rows { first: 0, end: small.rows }
  expect enlargement.centre_cells(large, rows).spans == polygon.centre_cells(small, rows).spans
  expect enlargement.cut_cells(large, rows).spans == polygon.cut_cells(small, rows).spans
}

fn enlarged(point: Point, scale: Int) -> Point {
  Point { east: point.east * scale, north: point.north * scale }
}
