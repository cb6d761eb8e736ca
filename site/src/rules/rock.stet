// The kinds of stone, and the rule for when a corner breaks.
import ./outline { Outline, next, previous }
import ./polygon
import ./vector { Vector }

// Toughness is the impact that breaks a right angle, and brittleness sets how deep a break goes.
// The higher the cleavage, the more a rock splits flat along the step that hit it.
pub table Rock | toughness: Int | brittleness: F64 | cleavage: F64 {
  sandstone    | 90             | 0.011            | 0.4
  limestone    | 120            | 0.011            | 0.6
  marble       | 150            | 0.012            | 0.8
  granite      | 170            | 0.011            | 0.5
  slate        | 470            | 0.032            | 8.0
  flint        | 400            | 0.026            | 5.0
}

// How fast a corner meets a step, in centimeters a second. On iron it counts for half as much
// again.
pub type Impact = Int where 0 <= it <= 15_000

// The angle inside a corner. The smaller it is, the sharper the corner.
pub type Degrees = Int where 0 <= it <= 180

const gentle_touch = 50

// A blow's stress is its impact times the corner's sharpness.
fn stress(impact: Impact, angle: Degrees) -> Int { impact * (180 - angle) }

pub fn Rock.breaks(self, impact: Impact, angle: Degrees) -> Bool {
  claim result == (impact > 50 and impact * (180 - angle) >= @toughness * 90)
  claim if angle == 90 { result == (impact >= @toughness) }

  // A stone doesn't crumble from being set down, or from landing on a flat face.
  claim if impact <= 50 or angle == 180 { not result }

  impact > gentle_touch and stress(impact, angle) >= @toughness * 90
}

pub proof fn harder_or_sharper_breaks_too(
  rock: Rock,
  impact: Impact,
  angle: Degrees,
  harder: Impact,
  sharper: Degrees,
) {
  require rock.breaks(impact, angle) and harder >= impact and sharper <= angle
  claim rock.breaks(harder, sharper)
}

// How deep a break goes, as a share of the way from the corner to the middle of the stone.
pub fn Rock.break_depth(self, impact: Impact, angle: Degrees) -> F64 {
  spare_speed = F64(stress(impact, angle) - @toughness * 90) / 9000.0
  (0.035 + @brittleness * spare_speed * F64(impact) / 100.0).clamp(0.035, 0.75)
}

// The angle is taken over a hand's width on each side of the corner. So a tip that has lost only a
// crumb is still sharp, although it's now two corners.
pub fn corner_angle(stone: Outline, corner: Int) -> Degrees {
  corners = polygon.of(stone)
  span = 0.2 * polygon.area(corners).sqrt()
  ahead = walk(corners, corner, span, next) - corners[corner]
  behind = walk(corners, corner, span, previous) - corners[corner]
  ahead.cross(behind).abs().atan2(ahead.dot(behind)).to_degrees().round().to_int_clamped(0, 180)
}

// The point that's this far along the outline from a corner.
fn walk(corners: [Vector], start: Int, distance: F64, neighbor: fn(Int, Int) -> Int) -> Vector {
  var at = start, remaining = distance
  loop {
    edge = corners[neighbor(at, corners.size)] - corners[at]
    if remaining <= edge.length() { return corners[at] + edge.unit() * remaining }
    remaining -= edge.length()
    at = neighbor(at, corners.size)
  }
}
