// A rectangle around a path, which is turned to lie along it. Upright boxes around slanting strips
// would all overlap, and so would rule none of them out.
import ./grid { Point }

// In micrometres. On the largest map, the floats' rounding comes to less than one.
const margin = 10.0

data Vector { x: F64, y: F64 }

fn Vector.of(point: Point) -> Vector { Vector { x: F64(point.east), y: F64(point.north) } }

fn Vector.squared(self) -> F64 { @x * @x + @y * @y }

fn between(start: Point, end: Point) -> Vector {
  Vector { x: F64(end.east - start.east), y: F64(end.north - start.north) }
}

fn longer(a: Vector, b: Vector) -> Vector {
  if b.squared() > a.squared() { b } else { a }
}

// `heading` is the path's longest straight run, and `unit` is its direction. `low` and `high` are
// opposite corners, measured along that direction and across it.
pub type Oblong { heading: Vector, unit: Vector, low: Vector, high: Vector }

fn Oblong.empty(heading: Vector) -> Oblong {
  (length, far) = (heading.squared().sqrt(), F64.infinity())
  unit = if length > 0.0 {
    Vector { x: heading.x / length, y: heading.y / length }
  } else {
    Vector { x: 1.0, y: 0.0 }
  }

  Oblong { heading, unit, low: Vector { x: far, y: far }, high: Vector { x: -far, y: -far } }
}

fn Oblong.measure(self, at: Vector) -> Vector {
  Vector { x: at.x * @unit.x + at.y * @unit.y, y: at.y * @unit.x - at.x * @unit.y }
}

fn Oblong.add(edit self, at: Vector) {
  Vector { x, y } = @measure(at)
  @low = Vector { x: min(@low.x, x - margin), y: min(@low.y, y - margin) }
  @high = Vector { x: max(@high.x, x + margin), y: max(@high.y, y + margin) }
}

// The path goes through `corners` to `end`.
pub fn Oblong.around(corners: [Point], end: Point) -> Oblong {
  var heading = between(corners[0], end)
  for at, corner in corners {
    heading = longer(heading, between(corner, corners.get(at + 1) else end))
  }

  var oblong = Oblong.empty(heading)
  for corner in corners { oblong.add(Vector.of(corner)) }
  oblong.add(Vector.of(end))
  oblong
}

// The two paths together lead from `start` to `end`.
pub fn Oblong.joined(self, other: Oblong, start: Point, end: Point) -> Oblong {
  var both = Oblong.empty(longer(between(start, end), longer(@heading, other.heading)))
  for Oblong { unit, low, high, .. } in [self, other] {
    for along in [low.x, high.x] {
      for across in [low.y, high.y] {
        both.add(Vector {
          x: along * unit.x - across * unit.y,
          y: along * unit.y + across * unit.x,
        })
      }
    }
  }

  both
}

// True for every point of the path, and for any point between two of them.
pub fn Oblong.has(self, point: Point) -> Bool {
  Vector { x, y } = @measure(Vector.of(point))
  @low.x <= x <= @high.x and @low.y <= y <= @high.y
}
