import sim
import ./plain_geometry { covers_only_part, cuts, encloses_ground, has_centre, small_grid }

// The points are so few that sides often run along each other, in one ring or in several.
fn any_tangle() -> Polygon {
  (points, spacing) = (2 + Sim.below(4), 2 + Sim.below(2))
  rings = List.filled_by(1 + Sim.below(3), _ => {
    List.filled_by(3 + Sim.below(sim.one_of([1, 4, 30])), _ => {
      Point { east: spacing * Sim.below(points) - 5, north: 8 - spacing * Sim.below(points) }
    })
  })

  Polygon { rings }
}

fn moved(polygon: Polygon, to: fn(Int) -> Int) -> Polygon {
  Polygon {
    rings: polygon.rings.map(ring => ring.map(it => Point {
      east: to(it.east),
      north: to(it.north),
    })),
  }
}

// The sizes go from a few micrometres, at the middle and the edge of the map, to all of it.
test "a trimmed polygon has the same ground, and cuts just the cells that it partly covers" (
  _seed: u64,
) {
  far = 99_999_999_000_000
  cells = small_grid(4, 3)
  for (scale, offset) in [(1, 0), (7, far), (1_000_003, -far / 9), (9_999_999_999_999, 0)] {
    drawn = any_tangle()
    var placed = moved(drawn, at => at * scale + offset)
    trim(edit placed)
    trimmed = moved(placed, at => (at - offset) / scale)
    expect trimmed.rings.is_empty() != encloses_ground(drawn)
    for row in 0..cells.rows {
      for column in 0..cells.columns {
        expect has_centre(trimmed, cells, row, column) == has_centre(drawn, cells, row, column)
        expect cuts(trimmed, cells, row, column) == covers_only_part(drawn, cells, row, column)
      }
    }
  }
}

test "the thinnest sliver across the whole map is kept" {
  far = 100_000_000_000_000
  corners =
    [(-far, -far), (far, far - 1), (far - 1, far - 2)].map(((east, north)) => Point { east, north })
  var sliver = Polygon { rings: List.filled(each(1, 3), corners) }
  trim(edit sliver)
  expect sliver.rings.map(ring => Set.of(ring)) == [Set.of(corners)]
}

test "an ordinary outline isn't redrawn, even with repeated corners and several sides on a line" {
  corners = [(0, 0), (3, 1), (3, 1), (6, 2), (6, 9), (4, 9), (4, 5), (2, 5), (2, 9), (0, 9)]
  ring = corners.map(((east, north)) => Point { east, north })
  expect is_plainly_all_boundary(Polygon { rings: [ring] })
}
