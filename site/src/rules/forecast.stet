// What a throw's first landing on a bare or iron step will do. It takes the same ticks as the
// descent, so it's exact.
import ./apprentice { Apprentice }
import ./body { Pose }
import ./carving { Chip }
import ./descent { advance, landing_ticks, most_ticks }
import ./replay { Replay }
import ./stair { StepNumber }
import ./throw { Throw }
import ./vector { Vector }
import ./yard { has_arrived }

// The path, pose and step are those of the first touch, and the chips are the whole landing's.
pub data Landing { path: List<Vector>, pose: Pose, step: StepNumber, chips: List<Chip> }

// A forecast names the steps that chip, or else the one that's touched. This is the lowest of them.
pub fn Landing.lowest_step(self) -> StepNumber {
  @chips.map(chip => chip.blow.step).max() else @step
}

// This is none if the stone touches nothing but straw on its way to the yard.
pub fn first_landing(history: Replay, throw: Throw) -> Landing? {
  var trial = copy history.carving
  var stone = throw.launch(trial.stone()), helper = Apprentice {}
  var path = List<Vector>()
  start = history.frames.size
  for tick in start + 1..start + most_ticks {
    if has_arrived(stone) { break }
    path.push(stone.middle)
    if advance(edit stone, edit helper, edit trial, throw.dressing, tick) is some(step) {
      pose = stone.pose()
      for later in 1..=landing_ticks {
        _ = advance(edit stone, edit helper, edit trial, throw.dressing, tick + later)
      }

      return Landing { path, pose, step, chips: trial.chips[history.carving.chips.size..] }
    }
  }

  none
}
