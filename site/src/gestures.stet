// Aiming on the picture itself. Dragging the stone turns it, and dragging elsewhere sets its speed.
import ./picture/aiming { arrow_per_speed }
import ./picture/camera
import ./rules/throw { Throw, start }
import ./rules/vector { Vector }
import ./workshop
import ./workshop/setup

const stone_reach = 1.0

// Where a pointer went down, and what the throw was then.
type Grip { press: PointerEvent, aim: Throw }

var grip: Grip? = none

pub fn press(event: PointerEvent) {
  if event.button == 0 and workshop.is_aiming and @grip is none {
    @grip = Grip { press: event, aim: setup.aim }
  }
}

pub fn move(event: PointerEvent) {
  if @grip is some(grip) and grip.press.id == event.id { setup.set_aim(grip.dragged_to(event)) }
}

pub fn release(event: PointerEvent) {
  if @grip?.press.id == event.id { @grip = none }
}

// The browser has taken over, usually to scroll, so the throw goes back to what it was.
pub fn cancel(event: PointerEvent) {
  if @grip is some(grip) and grip.press.id == event.id { setup.set_aim(grip.aim) }
  release(event)
}

// Where the pointer is, in meters. Only the hand may move that, so it's measured on the picture as
// it lay at the press, and as it will look once the camera has come to rest on the loft.
fn Grip.place_of(self, event: PointerEvent) -> Vector {
  travel = Vector(event.client_x - @press.client_x, event.client_y - @press.client_y)
  camera.on_loft.to_world(Vector(@press.x, @press.y) + travel, Vector(@press.width, @press.height))
}

fn Grip.dragged_to(self, event: PointerEvent) -> Throw {
  (before, after) = (@place_of(@press) - start, @place_of(event) - start)
  if before.length() > stone_reach {
    speed = F64(@aim.speed) + (after.x - before.x) / arrow_per_speed
    return Throw { ..@aim, speed: speed.round().to_int_clamped(0, 60) }
  }

  turn = before.cross(after).atan2(before.dot(after)).to_degrees().round().to_int_clamped(-180, 180)
  Throw { ..@aim, tilt: (@aim.tilt + turn + 180).floor_mod(360) - 180 }
}
