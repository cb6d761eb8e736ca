// What a throw's first landing will do. It takes the same ticks as the descent, so it's exact.
import ./apprentice { Apprentice }
import ./body { Pose }
import ./carving { Chip }
import ./descent { advance, ticks_per_second }
import ./replay { Replay }
import ./stair { StepNumber }
import ./throw { Throw }
import ./vector { Vector }

pub data Landing { path: List<Vector>, pose: Pose, step: StepNumber, chips: List<Chip> }

pub fn first_landing(history: Replay, throw: Throw) -> Landing {
  var trial = copy history.carving
  var stone = throw.launch(trial.stone()), helper = Apprentice {}
  var path = List<Vector>()
  start = history.frames.size + 1
  for tick in start..start + 60 * ticks_per_second {
    path.push(stone.middle)
    if advance(edit stone, edit helper, edit trial, tick) is some(step) {
      chips = trial.chips[history.carving.chips.size..]
      return Landing { path, pose: stone.pose(), step, chips }
    }
  }

  panic("the stone never landed")
}
