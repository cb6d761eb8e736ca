// How a stone is compared with the shape that was ordered.
import math { tau }
import ./outline { Outline, next, previous }
import ./polygon
import ./vector { Vector }

// A stone has no likeness at all if its `hopeless_miss`, or more, lies outside the pattern.
pub table Shape | with_article: Str | hopeless_miss: F64 {
  wheel         | "a wheel"         | 0.15
  wedge         | "a wedge"         | 0.28
  egg           | "an egg"          | 0.15
}

pub type Percent = Int where 0 <= it <= 100

// The ordered shape, laid over a stone in the stone's own frame.
pub data Fit { pattern: List<Vector>, likeness: Percent }

// The pattern is first tried at every few degrees, and its best angles are then narrowed down.
const rough_degrees = 3
const fine_degrees = 0.01

// The pattern at one angle, and the area of stone that it covers there.
type Overlay { degrees: F64, pattern: List<Vector>, shared: F64 }

fn Overlay.new(face: [Vector], corners: [Vector], degrees: F64) -> Overlay {
  heading = Vector.toward(degrees.to_radians())
  pattern = face.map(corner => corner.turned(heading))
  Overlay { degrees, shared: shared_area(pattern, corners), pattern }
}

// Only the form counts. So the pattern is given the stone's area and center, and is then turned
// and flipped until it covers as much of the stone as it can.
pub fn fit(stone: Outline, shape: Shape) -> Fit {
  center = polygon.center(polygon.of(stone))
  corners = polygon.centered(polygon.of(stone))
  area = polygon.area(corners)
  scale = (area / polygon.area(shape.corners())).sqrt()
  face = polygon.centered(shape.corners()).map(corner => corner * scale)
  flipped = face.reversed().map(corner => Vector(-corner.x, corner.y))
  candidates = match shape {
    :wheel => [Overlay(face, corners, 0.0)]
    :egg => peaks(face, corners)
    :wedge => peaks(face, corners) + peaks(flipped, corners)
  }

  best = candidates.max_by(overlay => overlay.shared) else panic("no angle fits best")
  miss = 1.0 - best.shared / area
  Fit {
    pattern: best.pattern.map(corner => center + corner),
    likeness: (100.0 - 100.0 * miss / shape.hopeless_miss).round().to_int_clamped(0, 100),
  }
}

// Each angle at which the pattern fits better than it would a little to either side. All of them
// are narrowed down, since the one that's roughly best needn't end up best.
fn peaks(face: [Vector], corners: [Vector]) -> List<Overlay> {
  count = 360 / rough_degrees
  rough = List.filled_by(count, at => Overlay(face, corners, F64(at * rough_degrees)))
  var found = List<Overlay>()
  for at, overlay in rough {
    beside = max(rough[previous(at, count)].shared, rough[next(at, count)].shared)
    if overlay.shared >= beside { found.push(narrowed(overlay, face, corners)) }
  }

  found
}

fn narrowed(take best: Overlay, face: [Vector], corners: [Vector]) -> Overlay {
  var nudge = F64(rough_degrees) / 2.0
  while nudge > fine_degrees {
    for degrees in [best.degrees - nudge, best.degrees + nudge] {
      nudged = Overlay(face, corners, degrees)
      if nudged.shared > best.shared { best = nudged }
    }

    nudge /= 2.0
  }

  best
}

pub fn Shape.corners(self) -> List<Vector> {
  circle = List.filled_by(48, at => Vector.toward(tau * F64(at) / 48.0))
  match self {
    :wheel => circle
    :wedge => [
      Vector(0.0, 0.0), Vector(0.2, 0.0), Vector(1.6, 0.86), Vector(1.6, 1.0), Vector(0.0, 1.0),
    ]
    :egg => circle.map(point => Vector(point.x * (0.72 + 0.13 * point.y), point.y))
  }
}

fn shared_area(first: [Vector], second: [Vector]) -> F64 {
  var shared: List<Vector> = first
  for at, from in second {
    outward = (from - second[next(at, second.size)]).quarter_turn()
    shared = polygon.clip(shared, outward, from.dot(outward))
  }

  polygon.area(shared)
}
