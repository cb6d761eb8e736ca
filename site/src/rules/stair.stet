// The tower's stair, unwrapped into one long flight that goes down to the right. The origin is
// the edge of the loft, where the sculptor sits.
import ./vector { Vector }

pub const step_count = 24

// Each turn of the tower ends in a long landing.
pub const steps_per_turn = 8

pub type StepNumber = Int where 1 <= it <= step_count

// The floors that a stone can be over are the loft, each step, and the yard.
pub const loft = 0
pub const yard = step_count + 1
pub type Floor = Int where loft <= it <= yard

pub const rise = 0.3
pub const tread = 0.9
const landing = 1.8

// Years of boulders have worn the treads to a slope. A slab stays put on it, but a round stone
// rolls.
const wear = 0.12

// Where a floor ends, and drops to the next.
pub fn nose(floor: Int) -> Vector {
  landings = floor / steps_per_turn
  x = F64(floor - landings) * tread + F64(landings) * landing
  Vector(x, F64(floor) * rise + x * wear)
}

// Half a tread back from a step's nose, and level with it. A step's number and marks line up here.
pub fn mid_tread(step: Int) -> Vector { nose(step) - Vector(tread / 2.0, 0.0) }

const ends: List<F64> = List.filled_by(yard, floor => nose(floor).x)

pub fn floor_at(x: F64) -> Floor { min(ends.partition_point(end => end < x), yard) }

pub const foot = nose(step_count).x

// How far down the floor is, at this distance along the flight.
pub fn level_at(x: F64) -> F64 { F64(floor_at(x)) * rise + x.clamp(0.0, foot) * wear }

// The way that a floor faces.
pub fn upward(floor: Floor) -> Vector {
  Vector(if floor == loft or floor == yard { 0.0 } else { wear }, -1.0).unit()
}

// From here on the yard has deep bedding, which brings a stone to rest.
pub const bedding_edge = foot + 1.2
