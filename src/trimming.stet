// Trims a permit's area of its stretches with no width. It's redrawn with just those that have its
// ground on one side and not on the other.
//
// Those are the stretches that an odd number of sides run along. That number changes by one at each
// end of a side. So where two sides on one line end at the same point, those ends cancel, and the
// ends that are left on each line pair up into the boundary's sides.
import parallel
import ./grid { Grid, Point }
import ./polygons { Edge, Place, Polygon, edge_between, edges_of, ring_edges }

part proofs/trimming

// A line's direction, in lowest terms. It's southward, or else due east.
data Heading { east: Int, south: Int }

fn Heading.between(a: Point, b: Point) -> Heading {
  require a != b
  claim any count: Int { result.leads(a, b, count) }

  (east, south) = (b.east - a.east, a.north - b.north)
  steps = east.gcd(south)
  sign = if south > 0 or south == 0 and east > 0 { 1 } else { -1 }
  heading = Heading { east: sign * (east / steps), south: sign * (south / steps) }
  prove heading.leads(a, b, sign * steps)
  heading
}

// One end of a side.
data End { heading: Heading, point: Point }

// Ends go by their line, and then by their place along it.
fn End.order(self) -> (Int, Int, i128, Int, Int) {
  offset = i128(@point.east) * @heading.south + i128(@point.north) * @heading.east
  (@heading.east, @heading.south, offset, @point.east, @point.north)
}

fn all_ends(polygon: Polygon) -> List<End> {
  claim are_ends_of(result, polygon)

  var ends = List<End>()
  for done, ring in polygon.rings {
    invariant every grid: Grid {
      every place: Place {
        enclose_alike(ends, edges_of(grid, polygon.rings[..done]), grid, place)
      }
    }

    for at, point in ring {
      invariant every grid: Grid {
        every place: Place {
          enclose_alike(
            ends,
            edges_of(grid, polygon.rings[..done]) + ring_edges(grid, ring, at),
            grid,
            place,
          )
        }
      }

      previous = ring[if at == 0 { ring.size - 1 } else { at - 1 }]
      if previous == point { continue }
      heading = Heading.between(previous, point)
      (start, stop) = (End { heading, point: previous }, End { heading, point })
      proof are_ends_of_side(start, stop)
      ends.push(start)
      ends.push(stop)
    }
  }

  ends
}

// The first two are the ends of one of the boundary's sides, the next two of another, and so on.
fn boundary_ends(polygon: Polygon) -> List<End> {
  claim are_ends_of(result, polygon)

  var ends = all_ends(polygon), left = List<End>()
  parallel.sort_by(edit ends, end => end.order())
  for at, end in ends {
    invariant every grid: Grid {
      every place: Place {
        enclose(left, grid, place) == enclose(ends[..at], grid, place)
      }
    }

    if left.last() == end { _ = left.pop() } else { left.push(end) }
  }

  left
}

// An even number of the ends are at each point, and any way of pairing them gives the same ground.
fn rings_through(ends: [End]) -> List<List<Point>> {
  var by_point = List.filled_by(ends.size, at => (ends[at].point, at))
  parallel.sort_by(edit by_point, ((point, _)) => (point.east, point.north))
  var meets = List.filled(ends.size, 0)
  for pair in by_point.chunks(2) {
    (meets[pair[0].1], meets[pair[1].1]) = (pair[1].1, pair[0].1)
  }

  var rings = List<List<Point>>(), is_drawn = List.filled(ends.size / 2, false)
  for first in 0..ends.size by 2 {
    var ring = List<Point>(), at = first
    while not replace(edit is_drawn[at / 2], true) {
      ring.push(ends[at].point)
      far_end = at ^ 1
      at = meets[far_end]
    }

    if not ring.is_empty() { rings.push(ring) }
  }

  rings
}

// Where a side starts and stops along its line. Sides on one line have the same `line`, and others
// very seldom do.
data Reach { line: Int, from: Int, to: Int }

inline fn Reach.of(a: Point, b: Point) -> Reach {
  is_steep = (b.north - a.north).abs() > (b.east - a.east).abs()
  (p, q) = if is_steep {
    ((a.north, a.east), (b.north, b.east))
  } else {
    ((a.east, a.north), (b.east, b.north))
  }

  (start, stop) = if p.0 < q.0 { (p, q) } else { (q, p) }
  (run, rise) = (stop.0 - start.0, stop.1 - start.1)

  // A float holds any run or rise exactly, so equal ratios are rounded alike.
  slope = F64(rise) / F64(run)
  intercept = start.1 - Int((i128(start.0) * rise).floor_div(run))
  Reach {
    line: Int.wrap(slope.bits()) +% (2 * intercept + Int(is_steep)),
    from: start.0,
    to: stop.0,
  }
}

// Nearly every polygon passes this, which is much quicker than redrawing it.
fn is_plainly_all_boundary(polygon: Polygon) -> Bool {
  var reaches = List<Reach>()
  reaches.reserve(polygon.rings.sum(ring => ring.size))
  for ring in polygon.rings {
    if ring.all(point => point == ring[0]) { return false }
    for at, point in ring {
      previous = ring[if at == 0 { ring.size - 1 } else { at - 1 }]
      if previous != point { reaches.push(Reach.of(previous, point)) }
    }
  }

  parallel.sort_by(edit reaches, reach => (reach.line, reach.from))
  for at in 1..reaches.size {
    (earlier, later) = (reaches[at - 1], reaches[at])
    if earlier.line == later.line and later.from < earlier.to { return false }
  }

  true
}

// Leaves out every stretch that has no width. A polygon that encloses no ground is left with no
// rings. The first ring needn't be the outline any more.
pub fn trim(edit polygon: Polygon) {
  // No point of the map is gained or lost.
  claim every grid: Grid {
    every place: Place {
      if place.zoom > 0 {
        polygon.contains(grid, place) == (old polygon).contains(grid, place)
      }
    }
  }

  if is_plainly_all_boundary(polygon) { return }
  ends = boundary_ends(polygon)
  polygon = Polygon { rings: rings_through(ends) }
  if boundary_ends(polygon) != ends { panic("the new rings should have the same boundary") }
}
