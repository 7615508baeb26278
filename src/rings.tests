import sim
import ./plain_geometry

// The points are so few that corners often lie on sides, or are level with other corners.
fn any_point(reach: Size) -> Point {
  Point { east: Sim.below(2 * reach + 1) - reach, north: Sim.below(2 * reach + 1) - reach }
}

// Short steps leave most stretches far from a point, and long ones make them overlap.
fn any_ring() -> List<Point> {
  reach = sim.one_of([1, 2, 12])
  var last = any_point(3)
  List.filled_by(3 + Sim.below(sim.one_of([4, 20, 150])), _ => {
    step = any_point(reach)
    last = Point {
      east: (last.east + step.east).clamp(-9, 9),
      north: (last.north + step.north).clamp(-9, 9),
    }

    last
  })
}

fn placed(point: Point, scale: Int, offset: Int) -> Point {
  Point { east: point.east * scale + offset, north: point.north * scale - offset }
}

// The sizes go from a few micrometres, at the middle and the edge of the map, to all of it.
test "any point is outside any outline just when the plain version says" (_seed: u64) {
  ring = any_ring()
  far = 99_999_999_000_000
  (scale, offset) = sim.one_of([(1, 0), (7, far), (1000, 0), (1000, far), (9_999_999_999_999, 0)])
  corners = ring.map(corner => placed(corner, scale, offset))
  outline = Stretch.of(corners, corners[0])
  for east in -10..=10 {
    for north in -10..=10 {
      point = Point { east, north }
      expect outline.is_outside(placed(point, scale, offset))
        == plain_geometry.is_outside(ring, point)
    }
  }
}

// The outline is a triangle, whose long side runs from 0, 8 to 8, 0.
fn straddles(corners: [(Int, Int)]) -> Bool {
  rings = [[(0, 0), (8, 0), (0, 8)][..], corners].map(ring => ring.map(((east, north)) => Point {
    east,
    north,
  }))

  has_straddling_ring(Polygon { rings })
}

test "a ring may be inside, touch from inside or be apart, but may not touch from outside" {
  expect not straddles([(1, 1), (2, 1), (1, 2)])
  expect not straddles([(0, 0), (4, 4), (1, 2)])
  expect not straddles([(5, 4), (9, 0), (9, 9)])
  expect straddles([(4, 4), (9, 0), (9, 9)])
  expect straddles([(1, 1), (2, 1), (5, 4)])
}
