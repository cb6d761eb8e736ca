// What a throw's first landing will do. It takes the same ticks as the descent, so it's exact.
import ./apprentice { Apprentice }
import ./body { Pose }
import ./carving { Chip }
import ./descent { advance, landing_ticks, ticks_per_second }
import ./replay { Replay }
import ./stair { StepNumber }
import ./throw { Throw }
import ./vector { Vector }

// The path, pose and step are those of the first touch, and the chips are the whole landing's.
pub data Landing { path: List<Vector>, pose: Pose, step: StepNumber, chips: List<Chip> }

pub fn first_landing(history: Replay, throw: Throw) -> Landing {
  var trial = copy history.carving
  var stone = throw.launch(trial.stone()), helper = Apprentice {}
  var path = List<Vector>()
  start = history.frames.size + 1
  for tick in start..start + 60 * ticks_per_second {
    path.push(stone.middle)
    if advance(edit stone, edit helper, edit trial, throw.dressing, tick) is some(step) {
      pose = stone.pose()
      for later in 1..=landing_ticks {
        _ = advance(edit stone, edit helper, edit trial, throw.dressing, tick + later)
      }

      return Landing { path, pose, step, chips: trial.chips[history.carving.chips.size..] }
    }
  }

  panic("the stone never landed")
}
