// Finds the cells that a polygon covers.
import ./grid { Grid, Point }
import ./reading_order
import ./regions { Region, Rows, Span }

// A point is inside if it's inside an odd number of the rings, so an inner ring is a hole. Each
// ring's last point is joined to its first.
pub data Polygon { rings: List<List<Point>> }

// A side of a polygon, with its northern end first. x runs east and y runs south from the grid's
// corner, in half micrometres, so that a cell's centre is a whole number too.
data Edge { top_x: Int, top_y: Int, bottom_x: Int, bottom_y: Int }

// Visits the sides that come anywhere near these rows.
inline fn Polygon.each_edge(self, grid: Grid, rows: Rows, visit: fn(Edge)) {
  north = grid.corner.north - rows.first * grid.cell_height
  south = grid.corner.north - rows.end * grid.cell_height
  for ring in @rings {
    var previous = ring.last() else continue
    for point in ring {
      other = replace(edit previous, point)
      if min(point.north, other.north) > north or max(point.north, other.north) < south { continue }
      (top, bottom) = if other.north >= point.north { (other, point) } else { (point, other) }
      visit(Edge {
        top_x: 2 * (top.east - grid.corner.east),
        top_y: 2 * (grid.corner.north - top.north),
        bottom_x: 2 * (bottom.east - grid.corner.east),
        bottom_y: 2 * (grid.corner.north - bottom.north),
      })
    }
  }
}

// The whole numbers at or on either side of the edge's x at this y. Cells' borders and centres are
// at whole numbers, so these tell exactly which side of one the edge is on.
inline fn Edge.x_at(self, y: Int) -> (Int, Int) {
  (across, down) = (@bottom_x - @top_x, @bottom_y - @top_y)
  if (y - @top_y).checked_mul(across) is some(product) {
    floor = product.floor_div(down)
    return (@top_x + floor, @top_x + floor + Int(product.floor_mod(down) != 0))
  }

  product = i128(y - @top_y) * across
  floor = Int(product.floor_div(down))
  (@top_x + floor, @top_x + floor + Int(i128(floor) * down != product))
}

// A polygon may run off the grid. Only its cells on the grid are wanted.
fn clip(position: Int, first: Size, end: Size) -> Size { position.clamp(first, end) }

// The rows that have all of the polygon's cells.
pub fn Polygon.rows(self, grid: Grid) -> Rows {
  var north = grid.corner.north - grid.rows * grid.cell_height, south: Int = grid.corner.north
  for ring in @rings {
    for point in ring {
      (north, south) = (max(north, point.north), min(south, point.north))
    }
  }

  first = clip((grid.corner.north - north).floor_div(grid.cell_height), 0, grid.rows)
  Rows {
    first,
    end: clip((grid.corner.north - south).ceil_div(grid.cell_height), first, grid.rows),
  }
}

// The cells whose centres are inside. A centre that's exactly on a side belongs to the polygon that
// is east of it, or south of it if the side runs due east, so neighbours never share a cell.
pub fn Polygon.centre_cells(self, grid: Grid, rows: Rows) -> Region {
  (half_width, half_height) = (grid.cell_width, grid.cell_height)
  var crossings = List<(Size, Size)>()  // A row, and its first cell that isn't west of an edge.
  @each_edge(grid, rows, edge => {
    first_row = clip((edge.top_y - half_height).ceil_div(2 * half_height), rows.first, rows.end)
    end_row = clip((edge.bottom_y - half_height).ceil_div(2 * half_height), rows.first, rows.end)
    for row in first_row..end_row {
      (_, x) = edge.x_at((2 * row + 1) * half_height)
      crossings.push((row, clip((x - half_width).ceil_div(2 * half_width), 0, grid.columns)))
    }
  })

  // A ring crosses each row an even number of times.
  var spans = List<Span>()
  for pair in reading_order.sorted(crossings, cell => cell).chunks(2) {
    (row, start) = pair[0]
    (_, end) = pair[1]
    if start < end { spans.push(Span { row, start, end }) }
  }

  Region.of_ordered(spans)
}

// The cells that a side passes through, and so may be partly in and partly out. A side that only
// runs along a cell's border, or meets its corner, doesn't pass through it.
pub fn Polygon.cut_cells(self, grid: Grid, rows: Rows) -> Region {
  (width, height) = (2 * grid.cell_width, 2 * grid.cell_height)
  var spans = List<Span>()
  @each_edge(grid, rows, edge => {
    first_row = clip(edge.top_y.floor_div(height), rows.first, rows.end)
    end_row = clip(edge.bottom_y.ceil_div(height), rows.first, rows.end)
    if first_row >= end_row { return }
    var enters = if edge.top_y >= first_row * height {
      (edge.top_x, edge.top_x)
    } else {
      edge.x_at(first_row * height)
    }

    for row in first_row..end_row {
      below = (row + 1) * height
      leaves = if edge.bottom_y <= below {
        (edge.bottom_x, edge.bottom_x)
      } else {
        edge.x_at(below)
      }

      start = clip(min(enters.0, leaves.0).floor_div(width), 0, grid.columns)
      end = clip(max(enters.1, leaves.1).ceil_div(width), 0, grid.columns)
      if start < end { spans.push(Span { row, start, end }) }
      enters = leaves
    }
  })

  Region.of(spans)
}

// Whether the polygon covers or cuts any cell. Its first row nearly always settles that.
pub fn Polygon.is_on(self, grid: Grid) -> Bool {
  all = @rows(grid)
  [Rows { ..all, end: min(all.first + 1, all.end) }, all].any(rows => {
    not @cut_cells(grid, rows).spans.is_empty() or not @centre_cells(grid, rows).spans.is_empty()
  })
}
