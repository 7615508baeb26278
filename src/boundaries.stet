// Redraws a polygon with just the stretches that have its ground on one side and not on the other.
//
// Those are the stretches that an odd number of sides run along. That number changes by one at each
// end of a side. So where two sides on one line end at the same point, those ends cancel, and the
// ends that are left on each line pair up into the boundary's sides.
import parallel
import ./grid { Point }
import ./polygons { Polygon }

// A line's direction, in lowest terms. It's southward, or else due east.
data Heading { east: Int, south: Int }

fn Heading.between(a: Point, b: Point) -> Heading {
  require a != b

  (east, south) = (b.east - a.east, a.north - b.north)
  steps = east.gcd(south)
  sign = if south > 0 or south == 0 and east > 0 { 1 } else { -1 }
  Heading { east: sign * (east / steps), south: sign * (south / steps) }
}

// One end of a side.
data End { heading: Heading, point: Point }

// Ends go by their line, and then by their place along it.
fn End.order(self) -> (Int, Int, i128, Int, Int) {
  offset = i128(@point.east) * @heading.south + i128(@point.north) * @heading.east
  (@heading.east, @heading.south, offset, @point.east, @point.north)
}

fn all_ends(polygon: Polygon) -> List<End> {
  var ends = List<End>()
  for ring in polygon.rings {
    for at, point in ring {
      previous = ring[if at == 0 { ring.size - 1 } else { at - 1 }]
      if previous == point { continue }
      heading = Heading.between(previous, point)
      ends.push(End { heading, point: previous })
      ends.push(End { heading, point })
    }
  }

  ends
}

// The first two are the ends of one of the boundary's sides, the next two of another, and so on.
fn boundary_ends(polygon: Polygon) -> List<End> {
  var ends = all_ends(polygon), left = List<End>()
  parallel.sort_by(edit ends, end => end.order())
  for end in ends {
    if left.last() == end { _ = left.pop() } else { left.push(end) }
  }

  left
}

// An even number of the ends are at each point, and any way of pairing them gives the same ground.
fn rings_through(ends: [End]) -> List<List<Point>> {
  var by_point = List.filled_by(ends.size, at => (ends[at].point, at))
  parallel.sort_by(edit by_point, ((point, _)) => (point.east, point.north))
  var meets = List.filled(ends.size, 0)
  for pair in by_point.chunks(2) {
    (meets[pair[0].1], meets[pair[1].1]) = (pair[1].1, pair[0].1)
  }

  var rings = List<List<Point>>(), is_drawn = List.filled(ends.size / 2, false)
  for first in 0..ends.size by 2 {
    var ring = List<Point>(), at = first
    while not replace(edit is_drawn[at / 2], true) {
      ring.push(ends[at].point)
      far_end = at ^ 1
      at = meets[far_end]
    }

    if not ring.is_empty() { rings.push(ring) }
  }

  rings
}

// Leaves out every stretch that has no width. A polygon that encloses no ground is left with no
// rings. The first ring needn't be the outline any more.
pub fn trim(edit polygon: Polygon) {
  polygon = Polygon { rings: rings_through(boundary_ends(polygon)) }
}
