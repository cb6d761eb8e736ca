// Measurements of convex polygons whose corners go clockwise.
import ./outline { Outline, Point, next }
import ./vector { Vector }

pub fn in_meters(point: Point) -> Vector { Vector(F64(point.x), F64(point.y)) / 1000.0 }

pub fn of(stone: Outline) -> List<Vector> { stone.corners.map(in_meters) }

pub fn area(corners: [Vector]) -> F64 {
  var doubled = 0.0
  for at, corner in corners { doubled += corner.cross(corners[next(at, corners.size)]) }
  doubled / 2.0
}

pub fn center(corners: [Vector]) -> Vector {
  var moment = Vector {}
  for at, from in corners {
    to = corners[next(at, corners.size)]
    moment += (from + to) * from.cross(to)
  }

  moment / (6.0 * area(corners))
}

// The same shape, with its center of mass at the origin.
pub fn centered(corners: [Vector]) -> List<Vector> {
  middle = center(corners)
  corners.map(corner => corner - middle)
}

// The part that reaches no further than `limit` in the direction `outward`.
pub fn clip(corners: [Vector], outward: Vector, limit: F64) -> List<Vector> {
  var kept = List<Vector>()
  for at, from in corners {
    to = corners[next(at, corners.size)]
    from_excess = from.dot(outward) - limit
    to_excess = to.dot(outward) - limit
    if from_excess <= 0.0 { kept.push(from) }
    if from_excess * to_excess < 0.0 {
      kept.push(from + (to - from) * (from_excess / (from_excess - to_excess)))
    }
  }

  kept
}

// The moment of inertia about the origin, for each unit of mass.
pub fn inertia(corners: [Vector]) -> F64 {
  var total = 0.0
  for at, from in corners {
    to = corners[next(at, corners.size)]
    total += from.cross(to) * (from.dot(from) + from.dot(to) + to.dot(to))
  }

  total / (12.0 * area(corners))
}
