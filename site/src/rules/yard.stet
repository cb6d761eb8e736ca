// How a descent ends. The yard's bedding stops the stone, which then settles until it's at rest.
import ./body { Body }
import ./contact
import ./stair
import ./vector { Vector }

const bedding_drag = 5.0
const resting_speed = 0.08

// The bedding holds up a stone that's within this much of balancing.
const bedding_hold = 0.03

// A descent goes through these in order. A stone that's settling may be at the top of a bounce, or
// rocked up on a corner. Nothing chips or shoves it, even if it rocks back against the last step.
pub type Phase = tumbling | settling | at_rest

// The phase that follows a tick of this many seconds, in which the stone's middle went by `travel`.
pub fn Phase.next(self, stone: Body, travel: Vector, seconds: F64) -> Phase {
  if self == :tumbling and not has_arrived(stone) { return :tumbling }

  // A stone that lands dead has no speed, but it takes a few ticks to be pushed out of the ground.
  is_still = stone.is_slower_than(resting_speed) and travel.length() < resting_speed * seconds
  if is_still and is_held_up(stone) { :at_rest } else { :settling }
}

// The bedding has stopped it, so the carving is over.
pub fn has_arrived(stone: Body) -> Bool {
  is_over_bedding(stone) and stone.is_slower_than(resting_speed)
}

fn is_over_bedding(stone: Body) -> Bool { stone.middle.x >= stair.bedding_edge }

// It's on the yard, and something holds it up on each side of its middle. A foot that bears weight
// can be just clear of the floor between ticks, so this looks a centimeter lower and further back.
fn is_held_up(stone: Body) -> Bool {
  nudge = Vector(-0.01, 0.01)
  touches = contact.all(stone.corners().map(corner => corner + nudge))
  feet = touches.map(touch => touch.point.x - nudge.x)
  touches.any(touch => touch.floor == stair.yard)
    and feet.any(x => x <= stone.middle.x + bedding_hold)
    and feet.any(x => x >= stone.middle.x - bedding_hold)
}

// A stone that's settling is slowed even if it rocks back off the bedding.
pub fn slow(edit stone: Body, phase: Phase, seconds: F64) {
  if phase == :tumbling and not is_over_bedding(stone) { return }
  stone.velocity.x *= 1.0 - bedding_drag * seconds
  stone.spin *= 1.0 - bedding_drag * seconds
}
