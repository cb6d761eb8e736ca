// The apprentice follows the stone down, and shoves it on whenever it stops short of the yard.
import ./body { Body }
import ./stair

const running_speed = 3.6
const reach = 1.0
const shove_strength = 16.0

pub data Apprentice {
  x: F64 = -0.9,
  shoves: Int = 0,
  // A shove lasts until the middle of the stone is this far along.
  shoving_to: F64? = none,
}

// Where the apprentice stands to shove.
fn goal(stone: Body) -> F64 { min(stone.middle.x, stair.bedding_edge) - reach }

pub fn Apprentice.follow(edit self, stone: Body, seconds: F64) {
  @x += (goal(stone) - @x).clamp(0.0, running_speed * seconds)
}

// Carries on with a shove, or starts one if the stone has stalled within reach.
pub fn Apprentice.shove(edit self, edit stone: Body, seconds: F64) {
  if @shoving_to is some(end) {
    if stone.velocity.x < @shove_speed() { stone.velocity.x += shove_strength * seconds }
    if stone.middle.x > end { @shoving_to = none }
  } else if stone.middle.x < stair.bedding_edge and @x > goal(stone) - 0.05 and has_stalled(stone) {
    @shoves += 1
    @shoving_to = brink(stone.middle.x)
  }
}

// Each shove is harder than the last, as patience wears thin.
fn Apprentice.shove_speed(self) -> F64 { min(1.5 + 0.3 * F64(@shoves), 2.8) }

fn has_stalled(stone: Body) -> Bool { stone.velocity.x < 0.4 and not stone.contacts().is_empty() }

fn brink(x: F64) -> F64 {
  floor = stair.floor_at(x)
  (if floor == stair.yard { stair.bedding_edge } else { stair.nose(floor).x }) + 0.2
}
