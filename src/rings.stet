// Checks how a polygon's later rings lie against its first, which is its outline.
import parallel
import ./grid { Point }
import ./oblongs { Oblong }
import ./polygons { Polygon }

// Sides of an outline that follow each other: those that start at `corners`, the last of which
// leads to `end`. An outline and its holes may have millions of corners each, so a long stretch is
// halved, and a point is only compared with the sides that are near it.
type Stretch { corners: [Point], end: Point, bounds: Oblong, halves: List<Stretch> }

const max_undivided_sides = 16

fn Stretch.of(corners: [Point], end: Point) -> Stretch {
  if corners.size <= max_undivided_sides {
    return Stretch { corners, end, bounds: Oblong.around(corners, end), halves: [] }
  }

  middle = corners.size / 2
  first = Stretch.of(corners[..middle], corners[middle])
  second = Stretch.of(corners[middle..], end)
  bounds = first.bounds.joined(second.bounds, corners[0], end)
  Stretch { corners, end, bounds, halves: [first, second] }
}

// What a line due west from a point meets: the outline itself if the point is on it, or else an odd
// or an even number of sides.
type Crossings = on | odd | even

table Crossings.plus(self, other: Crossings) -> Crossings {
  :on   | _     => :on
  _     | :on   => :on
  :odd  | :even => :odd
  :even | :odd  => :odd
  _     | _     => :even
}

inline fn side_crossings(start: Point, end: Point, point: Point) -> Crossings {
  (low, high) = if start.north <= end.north { (start, end) } else { (end, start) }
  if not (low.north <= point.north <= high.north) { return :even }
  eastward = i128(point.east - low.east) * (high.north - low.north)
    - i128(point.north - low.north) * (high.east - low.east)
  if eastward == 0 and min(low.east, high.east) <= point.east <= max(low.east, high.east) {
    return :on
  }

  // A corner that's level with the point only counts for a side that runs south from it.
  if eastward > 0 and point.north > low.north { :odd } else { :even }
}

fn Stretch.crossings(self, point: Point) -> Crossings {
  // With a shortcut between its ends, the stretch is a loop. A point that's beyond its bounds is
  // outside that loop, so the shortcut is crossed just when the stretch is.
  if not @bounds.has(point) { return side_crossings(@corners[0], @end, point) }
  if @halves is [first, second] { return first.crossings(point).plus(second.crossings(point)) }
  var crossings = Crossings.even
  for at, corner in @corners {
    crossings = crossings.plus(side_crossings(corner, @corners.get(at + 1) else @end, point))
  }

  crossings
}

fn Stretch.is_outside(self, point: Point) -> Bool { @crossings(point) == :even }

fn Stretch.divides(self, ring: [Point]) -> Bool {
  starts_outside = @is_outside(ring[0])
  parallel.find_where(ring[1..], corner => @is_outside(corner) != starts_outside) is not none
}

// Whether a later ring has one corner outside the first ring, and another inside or on it.
pub fn has_straddling_ring(polygon: Polygon) -> Bool {
  [first, _, ..] = polygon.rings else return false
  outline = Stretch.of(first, first[0])
  parallel.find_where(polygon.rings[1..], ring => outline.divides(ring)) is not none
}
