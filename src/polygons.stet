// Finds the cells that a polygon covers.
import ./grid { Grid, Point }
import ./regions { Region, Span }

// A point is inside if it's inside an odd number of the rings, so an inner ring is a hole. Each
// ring's last point is joined to its first.
pub data Polygon { rings: List<List<Point>> }

// A side of a polygon, with its northern end first. x runs east and y runs south from the grid's
// corner, in half micrometres, so that a cell's centre is a whole number too.
data Edge { top_x: i128, top_y: i128, bottom_x: i128, bottom_y: i128 }

fn Polygon.edges(self, grid: Grid) -> List<Edge> {
  var edges = List<Edge>()
  for ring in @rings {
    for at, point in ring {
      next = ring[(at + 1) % ring.size]
      (top, bottom) = if point.north >= next.north { (point, next) } else { (next, point) }
      edges.push(Edge {
        top_x: 2 * (top.east - grid.corner.east),
        top_y: 2 * (grid.corner.north - top.north),
        bottom_x: 2 * (bottom.east - grid.corner.east),
        bottom_y: 2 * (grid.corner.north - bottom.north),
      })
    }
  }

  edges
}

// The edge's x at this y is the result divided by the edge's height.
fn Edge.scaled_x(self, y: i128) -> i128 { @top_x * @height() + (y - @top_y) * (@bottom_x - @top_x) }

fn Edge.height(self) -> i128 { @bottom_y - @top_y }

fn ceil_div(n: i128, d: i128) -> i128 { -(-n).floor_div(d) }

// A polygon may run off the grid. Only its cells on the grid are wanted.
fn clip(position: i128, limit: Size) -> Size { Size(position.clamp(0, limit)) }

// The cells whose centres are inside. A centre that's exactly on a side belongs to the polygon that
// is east of it, or south of it if the side runs due east, so neighbours never share a cell.
pub fn Polygon.centre_cells(self, grid: Grid) -> Region {
  half_width = i128(grid.cell_width)
  half_height = i128(grid.cell_height)
  var crossings = List<(Size, Size)>()  // A row, and its first cell that isn't west of an edge.
  for edge in @edges(grid) {
    first_row = clip(ceil_div(edge.top_y - half_height, 2 * half_height), grid.rows)
    end_row = clip(ceil_div(edge.bottom_y - half_height, 2 * half_height), grid.rows)
    for row in first_row..end_row {
      x = edge.scaled_x((2 * row + 1) * half_height)
      column = ceil_div(x - half_width * edge.height(), 2 * half_width * edge.height())
      crossings.push((row, clip(column, grid.columns)))
    }
  }

  // A ring crosses each row an even number of times.
  crossings.sort()
  var spans = List<Span>()
  for pair in crossings.chunks(2) {
    (row, start) = pair[0]
    (_, end) = pair[1]
    if start < end { spans.push(Span { row, start, end }) }
  }

  Region.of(spans)
}

// The cells that a side passes through, and so may be partly in and partly out. A side that only
// runs along a cell's border, or meets its corner, doesn't pass through it.
pub fn Polygon.cut_cells(self, grid: Grid) -> Region {
  width = 2 * i128(grid.cell_width)
  height = 2 * i128(grid.cell_height)
  var spans = List<Span>()
  for edge in @edges(grid) {
    first_row = clip(edge.top_y.floor_div(height), grid.rows)
    end_row = clip(ceil_div(edge.bottom_y, height), grid.rows)
    for row in first_row..end_row {
      (enters, leaves, scale) = if edge.height() == 0 {
        (edge.top_x, edge.bottom_x, width)
      } else {
        (
          edge.scaled_x(max(edge.top_y, row * height)),
          edge.scaled_x(min(edge.bottom_y, (row + 1) * height)),
          width * edge.height(),
        )
      }

      start = clip(min(enters, leaves).floor_div(scale), grid.columns)
      end = clip(ceil_div(max(enters, leaves), scale), grid.columns)
      if start < end { spans.push(Span { row, start, end }) }
    }
  }

  Region.of(spans)
}
