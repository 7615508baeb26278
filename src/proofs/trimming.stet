// Why the ends of a polygon's sides are enough to tell what ground it encloses.
part of trimming

// The end's line runs on from it for ever, along its heading. This is `Edge.side` for that.
spec fn End.side(self, grid: Grid, place: Place) -> Int {
  (place.y - place.zoom * 2 * (grid.corner.north - @point.north)) * @heading.east
    - (place.x - place.zoom * 2 * (@point.east - grid.corner.east)) * @heading.south
}

spec fn End.is_west_of(self, grid: Grid, place: Place) -> Bool {
  opaque
  place.zoom * 2 * (grid.corner.north - @point.north) <= place.y and @side(grid, place) <= 0
}

spec fn enclose(ends: [End], grid: Grid, place: Place) -> Bool {
  ends.count(end => end.is_west_of(grid, place)) % 2 == 1
}

spec fn Heading.leads(self, a: Point, b: Point, steps: Int) -> Bool {
  @south >= 0 and b.east - a.east == steps * @east and a.north - b.north == steps * @south
}

// A side is what runs on from one of its ends, less what runs on from the other.
proof fn side_is_between_its_ends(a: End, b: End, steps: Int, grid: Grid, place: Place) {
  require place.zoom > 0, a.heading == b.heading, a.heading.leads(a.point, b.point, steps)
  claim edge_between(grid, a.point, b.point).is_west_of(place)
    == (a.is_west_of(grid, place) != b.is_west_of(grid, place))

  prove a.side(grid, place) == b.side(grid, place)

  edge = edge_between(grid, a.point, b.point)
  if a.point.north > b.point.north {
    prove steps > 0
    prove edge.side(place) == 2 * steps * a.side(grid, place)
  } else if a.point.north < b.point.north {
    // The same, with the side drawn against its heading.
    prove steps < 0
    prove edge.side(place) == -2 * steps * b.side(grid, place)
  }
}

// The ends enclose the place just if the edges do.
spec fn enclose_alike(ends: [End], edges: [Edge], grid: Grid, place: Place) -> Bool {
  place.zoom <= 0
    or enclose(ends, grid, place) == (edges.count(edge => edge.is_west_of(place)) % 2 == 1)
}

spec fn are_ends_of(ends: [End], polygon: Polygon) -> Bool {
  every grid: Grid {
    every place: Place {
      enclose_alike(ends, edges_of(grid, polygon.rings), grid, place)
    }
  }
}

proof fn are_ends_of_side(a: End, b: End) {
  require a.heading == b.heading, any steps: Int { a.heading.leads(a.point, b.point, steps) }
  claim every grid: Grid {
    every place: Place {
      if place.zoom > 0 {
        edge_between(grid, a.point, b.point).is_west_of(place)
          == (a.is_west_of(grid, place) != b.is_west_of(grid, place))
      }
    }
  } by {
    prove every steps: Int {
      if a.heading.leads(a.point, b.point, steps) {
        edge_between(grid, a.point, b.point).is_west_of(place)
          == (a.is_west_of(grid, place) != b.is_west_of(grid, place))
      }
    } by {
      side_is_between_its_ends(a, b, steps, grid, place)
    }
  }
}
