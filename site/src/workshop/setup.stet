// The next throw, as the player is setting it up: its angle, speed, spin and dressing.
import ../rules/dressing { Cover, Dressing }
import ../rules/stair { StepNumber }
import ../rules/throw { Throw }
import ../workshop
import ./preview

// Someone who tips the first block without touching a slider sees a good corner come off.
const opening_aim = Throw { tilt: -20, speed: 35, spin: 20 }

pub var aim = opening_aim

// The dressing that was last set up again. The block may not have had the stock for all of it.
var recalled = Dressing {}

live unspent = workshop.history.stock()
pub live stock = @unspent.less(@aim.dressing)
pub live can_lay_straw_below = workshop.is_aiming and preview.padded_dressing != @aim.dressing

// What the stock didn't stretch to, until the player dresses the stair differently.
pub live left_off = if workshop.is_aiming and @aim.dressing == @recalled.within(@unspent) {
  @recalled.without(@aim.dressing)
} else {
  Dressing {}
}

pub fn reset_aim() { @aim = opening_aim }

// This leaves the dressing alone, since it may have changed or been spent during a drag.
pub fn set_aim(chosen: Throw) {
  if workshop.is_aiming { @aim = Throw { ..chosen, dressing: @aim.dressing } }
}

// Returns false if the step stays as it was.
pub fn dress(step: StepNumber, cover: Cover) -> Bool {
  workshop.is_aiming and @aim.dressing.lay(step, cover, @unspent)
}

pub fn lay_straw_below() {
  if workshop.is_aiming { @aim.dressing = preview.padded_dressing }
}

pub fn clear_stair() {
  @aim.dressing = Dressing {}
  @recalled = Dressing {}
}

pub fn set_up_again(at: Int) {
  claim identical(workshop.history, old workshop.history)
  claim never uses Storage

  if not workshop.is_aiming { return }
  @aim = workshop.history.throw_again(at)
  @recalled = workshop.history.descents[at].throw.dressing
}
