// The tower's stair, unwrapped into one long flight that goes down to the right. The origin is
// the edge of the loft, where the sculptor sits.
import ./vector { Vector }

pub const step_count = 24

// Each turn of the tower ends in a long landing.
pub const steps_per_turn = 8

pub type StepNumber = Int where 1 <= it <= step_count

// The floors that a stone can be over are the loft, each step, and the yard.
pub const loft = 0
pub const yard = step_count + 1
pub type Floor = Int where loft <= it <= yard

pub const rise = 0.5
const tread = 0.9
const landing = 2.0

// Where a floor ends, and drops to the next.
pub fn nose(floor: Int) -> Vector {
  landings = floor / steps_per_turn
  Vector(F64(floor - landings) * tread + F64(landings) * landing, F64(floor) * rise)
}

const ends: List<F64> = List.filled_by(yard, floor => nose(floor).x)

pub fn floor_at(x: F64) -> Floor { min(ends.partition_point(end => end < x), yard) }

// From here on the yard is deep in straw, which brings a stone to rest.
pub const straw = nose(step_count).x + 1.2
