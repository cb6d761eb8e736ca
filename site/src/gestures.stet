// Aiming on the picture itself. Dragging the stone turns it, and dragging elsewhere sets its speed.
import ./picture/aiming { arrow_per_speed }
import ./rules/throw { Throw, start }
import ./rules/vector { Vector }
import ./workshop

const stone_reach = 1.0

// Where a pointer went down, in meters, and what the throw was then.
type Grip { pointer: Int, from: Vector, aim: Throw }

var grip: Grip? = none

pub fn press(event: PointerEvent, place: Vector) {
  if event.button == 0 and workshop.is_aiming and @grip is none {
    @grip = Grip { pointer: event.id, from: place, aim: workshop.aim }
  }
}

pub fn move(event: PointerEvent, place: Vector) {
  if @grip is some(grip) and grip.pointer == event.id { workshop.set_aim(grip.dragged_to(place)) }
}

pub fn release(event: PointerEvent) {
  if @grip?.pointer == event.id { @grip = none }
}

// The browser has taken over, usually to scroll, so the throw goes back to what it was.
pub fn cancel(event: PointerEvent) {
  if @grip is some(grip) and grip.pointer == event.id { workshop.set_aim(grip.aim) }
  release(event)
}

fn Grip.dragged_to(self, place: Vector) -> Throw {
  (before, after) = (@from - start, place - start)
  if before.length() > stone_reach {
    speed = F64(@aim.speed) + (after.x - before.x) / arrow_per_speed
    return Throw { ..@aim, speed: speed.round().to_int_clamped(0, 60) }
  }

  turn = before.cross(after).atan2(before.dot(after)).to_degrees().round().to_int_clamped(-180, 180)
  Throw { ..@aim, tilt: (@aim.tilt + turn + 180).floor_mod(360) - 180 }
}
