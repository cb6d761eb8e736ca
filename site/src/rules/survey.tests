// The stair measured afresh, so that tests needn't take the game's word for what touches it.
import ./polygon
import ./vector { Vector }

// Steps are 90 cm long, and each eighth is twice that. They slope by 12%, and then drop 30 cm.
pub fn nose_of(step: Int) -> Vector {
  x = 0.9 * F64(step + step / 8)
  Vector(x, 0.3 * F64(step) + 0.12 * x)
}

pub const yard_level = nose_of(24).y + 0.3

pub const out_of_tread = Vector(0.12, -1.0).unit()
pub const out_of_riser = Vector(1.0, 0.0)

// How far a point is from a step's tread and the riser below it.
pub fn distance_to_step(point: Vector, step: Int) -> F64 {
  (back, nose) = (nose_of(step - 1), nose_of(step))
  x = point.x.clamp(back.x, nose.x)
  on_tread = Vector(x, nose.y - 0.12 * (nose.x - x))
  on_riser = Vector(nose.x, point.y.clamp(nose.y, nose.y + 0.3))
  min((point - on_tread).length(), (point - on_riser).length())
}

// Whether some of a stone is this far under a step's tread, and as far behind its riser.
pub fn is_sunk(corners: [Vector], depth: F64) -> Bool {
  for step in 1..=24 {
    nose = nose_of(step)
    if (nose.x - corners[0].x).abs() > 4.0 { continue }
    under = polygon.clip(corners, out_of_tread, nose.dot(out_of_tread) - depth)
    if under.any(point => point.x < nose.x - depth) { return true }
  }

  false
}
