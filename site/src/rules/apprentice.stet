// The apprentice follows the stone down, and shoves it on whenever it stops short of the yard.
import ./body { Body }
import ./stair

const running_speed = 3.6
const reach = 1.0
const shove_speed = 1.7
const shove_strength = 16.0

pub data Apprentice {
  x: F64 = -0.9,
  shoves: Int = 0,
  // A shove lasts until the middle of the stone is this far along.
  shoving_to: F64? = none,
}

pub fn Apprentice.follow(edit self, edit stone: Body, seconds: F64) {
  goal = min(stone.middle.x, stair.straw) - reach
  @x += (goal - @x).clamp(0.0, running_speed * seconds)

  if @shoving_to is some(end) {
    if stone.velocity.x < shove_speed { stone.velocity.x += shove_strength * seconds }
    if stone.middle.x > end { @shoving_to = none }
  } else if stone.middle.x < stair.straw and @x > goal - 0.05 and stone.is_slower_than(0.3) {
    @shoves += 1
    @shoving_to = brink(stone.middle.x)
  }
}

fn brink(x: F64) -> F64 {
  floor = stair.floor_at(x)
  (if floor == stair.yard { stair.straw } else { stair.nose(floor).x }) + 0.2
}
