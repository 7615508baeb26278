// Why two places in a box that no side passes through are both inside a polygon, or both outside.
// Take the strip that runs west from the box, between the heights of the two places. A side is west
// of just one of them only if it has just one end in that strip, and that's true of an even number.
part of polygons

// Along a line, a value lies between those at the two ends.
proof fn stays_below_zero(base: Int, slope: Int, from: Int, at: Int, to: Int) {
  require from <= at <= to, base + slope * from <= 0, base + slope * to <= 0
  claim base + slope * at <= 0
}

// Wherever the edge is level with the box, it's at or west of `x`.
proof fn edge_stays_west(edge: Edge, x: Int, north: Int, south: Int, place: Place) {
  spec (top, bottom) = (max(edge.top_y, north), min(edge.bottom_y, south))

  require edge.top_y < edge.bottom_y, top < bottom, place.zoom > 0
  require edge.lead(x, north) <= 0, edge.lead(x, south) <= 0
  require place.zoom * top <= place.y <= place.zoom * bottom, place.zoom * x < place.x

  claim edge.side(place) < 0

  (across, down) = (edge.bottom_x - edge.top_x, edge.bottom_y - edge.top_y)
  base = -edge.top_y * across - (x - edge.top_x) * down
  stays_below_zero(place.zoom * base, across, place.zoom * top, place.y, place.zoom * bottom)
  prove edge.side(place) == place.zoom * base + across * place.y - (place.x - place.zoom * x) * down
}

proof fn edge_stays_east(edge: Edge, x: Int, north: Int, south: Int, place: Place) {
  spec (top, bottom) = (max(edge.top_y, north), min(edge.bottom_y, south))

  require edge.top_y < edge.bottom_y, top < bottom, place.zoom > 0
  require edge.lead(x, north) >= 0, edge.lead(x, south) >= 0
  require place.zoom * top <= place.y <= place.zoom * bottom, place.zoom * x > place.x

  claim edge.side(place) > 0

  (across, down) = (edge.bottom_x - edge.top_x, edge.bottom_y - edge.top_y)
  base = -edge.top_y * across - (x - edge.top_x) * down
  prove edge.side(Place { x, y: top }) >= 0 and edge.side(Place { x, y: bottom }) >= 0
  prove base + across * top >= 0 and base + across * bottom >= 0
}

spec fn Place.is_not_north_of(self, y: Int) -> Bool { @zoom * y <= @y }

// An edge that misses the box is on the same hand of every place in it that it's level with.
proof fn edge_keeps_to_one_hand(
  edge: Edge,
  west: Int,
  north: Int,
  east: Int,
  south: Int,
  place: Place,
) {
  require edge.top_y <= edge.bottom_y, not edge.passes_through(west, north, east, south)
  require place.zoom > 0, place.is_in_box(west, north, east, south)
  claim edge.is_west_of(place)
    == (place.is_not_north_of(edge.top_y)
      and not place.is_not_north_of(edge.bottom_y)
      and edge.lead(west, north) <= 0
      and edge.lead(west, south) <= 0)
  claim every y in [edge.top_y, edge.bottom_y] {
    (y > north or place.is_not_north_of(y)) and (y < south or not place.is_not_north_of(y))
  }

  claim west < east and north < south
  claim place.is_not_north_of(edge.top_y) or not place.is_not_north_of(edge.bottom_y)

  if place.is_not_north_of(edge.top_y) and not place.is_not_north_of(edge.bottom_y) {
    if edge.lead(west, north) <= 0 and edge.lead(west, south) <= 0 {
      edge_stays_west(edge, west, north, south, place)
    } else {
      edge_stays_east(edge, east, north, south, place)
    }
  }
}

spec fn is_in_strip(x: Int, y: Int, west: Int, a: Place, b: Place) -> Bool {
  x <= west and a.is_not_north_of(y) != b.is_not_north_of(y)
}

proof fn edge_leaves_strip(
  edge: Edge,
  west: Int,
  north: Int,
  east: Int,
  south: Int,
  a: Place,
  b: Place,
) {
  require edge.top_y <= edge.bottom_y, not edge.passes_through(west, north, east, south)
  require a.zoom > 0,
    a.is_in_box(west, north, east, south),
    b.zoom > 0,
    b.is_in_box(west, north, east, south)
  claim (edge.is_west_of(a) != edge.is_west_of(b))
    == edge.leaves((x, y) => is_in_strip(x, y, west, a, b))

  edge_keeps_to_one_hand(edge, west, north, east, south, a)
  edge_keeps_to_one_hand(edge, west, north, east, south, b)
}

proof fn parities_add(
  edges: [Edge],
  a: fn(Edge) -> Bool,
  b: fn(Edge) -> Bool,
  differs: fn(Edge) -> Bool,
) {
  require every edge in edges { (a(edge) != b(edge)) == differs(edge) }
  decreases edges.size
  claim (edges.count(a) + edges.count(b) + edges.count(differs)) % 2 == 0

  if edges.size > 0 { parities_add(edges[..edges.size - 1], a, b, differs) }
}

proof fn clear_box_is_uniform(
  grid: Grid,
  rings: [List<Point>],
  west: Int,
  north: Int,
  east: Int,
  south: Int,
  a: Place,
  b: Place,
) {
  spec edges = edges_of(grid, rings)

  require every edge in edges { not edge.passes_through(west, north, east, south) }
  require a.zoom > 0,
    a.is_in_box(west, north, east, south),
    b.zoom > 0,
    b.is_in_box(west, north, east, south)

  claim edges.count(edge => edge.is_west_of(a)) % 2 == edges.count(edge => edge.is_west_of(b)) % 2

  prove every edge in edges {
    (edge.is_west_of(a) != edge.is_west_of(b))
      == edge.leaves((x, y) => is_in_strip(x, y, west, a, b))
  } by {
    edge_leaves_strip(edge, west, north, east, south, a, b)
  }

  rings_come_back(grid, rings, (x, y) => is_in_strip(x, y, west, a, b))
  parities_add(
    edges,
    edge => edge.is_west_of(a),
    edge => edge.is_west_of(b),
    edge => edge.leaves((x, y) => is_in_strip(x, y, west, a, b)),
  )
}
