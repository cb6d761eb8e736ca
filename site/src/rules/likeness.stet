// How a stone is compared with the shape that was ordered.
import math { tau }
import ./outline { Outline, next }
import ./polygon
import ./vector { Vector }

// A stone has no likeness at all if its `hopeless_miss`, or more, lies outside the pattern.
pub table Shape | with_article: Str | hopeless_miss: F64 {
  wheel         | "a wheel"         | 0.15
  wedge         | "a wedge"         | 0.28
  egg           | "an egg"          | 0.15
}

pub type Percent = Int where 0 <= it <= 100

// The ordered shape, laid over a stone in the stone's own frame.
pub data Fit { pattern: List<Vector>, likeness: Percent }

// Only the form counts. So the pattern is given the stone's area and center, and is then turned
// and flipped until it covers as much of the stone as it can.
pub fn fit(stone: Outline, shape: Shape) -> Fit {
  corners = polygon.of(stone)
  area = polygon.area(corners)
  center = polygon.center(corners)
  model = polygon.centered(shape.corners())
  faces = [model, model.reversed().map(corner => Vector(-corner.x, corner.y))]
  scale = (area / polygon.area(model)).sqrt()

  var pattern = List<Vector>(), most_shared = -1.0
  for degrees in 0..(if shape == :wheel { 1 } else { 360 }) by 3 {
    heading = Vector.toward(F64(degrees).to_radians())
    for face in faces {
      candidate = face.map(corner => center + corner.turned(heading) * scale)
      shared = shared_area(candidate, corners)
      if shared > most_shared { (pattern, most_shared) = (candidate, shared) }
    }
  }

  miss = 1.0 - most_shared / area
  Fit {
    pattern,
    likeness: (100.0 - 100.0 * miss / shape.hopeless_miss).round().to_int_clamped(0, 100),
  }
}

pub fn Shape.corners(self) -> List<Vector> {
  circle = List.filled_by(48, at => Vector.toward(tau * F64(at) / 48.0))
  match self {
    :wheel => circle
    :wedge => [
      Vector(0.0, 0.0), Vector(0.2, 0.0), Vector(1.6, 0.86), Vector(1.6, 1.0), Vector(0.0, 1.0),
    ]
    :egg => circle.map(point => Vector(point.x * (0.72 + 0.13 * point.y), point.y))
  }
}

fn shared_area(first: [Vector], second: [Vector]) -> F64 {
  var shared: List<Vector> = first
  for at, from in second {
    outward = (from - second[next(at, second.size)]).quarter_turn()
    shared = polygon.clip(shared, outward, from.dot(outward))
  }

  polygon.area(shared)
}
