// A small map in the corner. It shows the tower as it stands, and beside it the flight unwrapped.
import browser
import math { tau }
import ../rules/dressing { Dressing }
import ../rules/replay { Replay }
import ../rules/stair
import ../rules/vector { Vector }
import ./covers
import ./debris
import ./flight
import ./paint { Pen, box, chalk, disc, line, stroke, warning_red }

const axis = -4.6
const radius = 2.2
const turn_length = stair.nose(stair.steps_per_turn).x

// Leaves the pen working in the map's own meters, for the marks that go on it.
pub fn draw_map(pen: Pen, screen: Vector, dressing: Dressing) {
  scale = min(screen.x / 100.0, 7.5)
  pen.translate(10.0 * scale, screen.y - 14.5 * scale)
  pen.scale(scale, scale)
  pen.begin_path()
  pen.round_rect(-8.5, -3.0, 35.5, 16.0, 1.2)
  pen.fill_style = "#181322d8"
  pen.fill()

  draw_tower(pen)
  line(pen, flight.profile() + [Vector(25.8, flight.ground)], "#9d8aa5", 0.2)
  covers.draw_small(pen, dressing)
}

pub fn mark_landing(pen: Pen, step: Int) {
  center = stair.mid_tread(step)
  pen.begin_path()
  pen.arc(center.x, center.y, 1.2, 0, tau)
  stroke(pen, warning_red, 0.4)
}

pub fn mark_chips(pen: Pen, history: Replay, chip_count: Int) {
  var chips_on_step = [0; stair.step_count + 1]
  for chip in history.carving.chips[..chip_count] {
    chips_on_step[chip.blow.step] += 1

    // The dots pile up on whichever side of the flight has more room.
    spacing = if chip.blow.step <= stair.step_count * 2 / 3 { 0.75 } else { -0.75 }
    drop = Vector(0.0, spacing * F64(chips_on_step[chip.blow.step]))
    disc(pen, stair.mid_tread(chip.blow.step) + drop, 0.3, debris.color_of(history, chip))
  }
}

pub fn mark_stone(pen: Pen, stone: Vector) {
  disc(pen, Vector(min(stone.x, 25.6), stone.y - 0.2), 0.65, chalk)
  disc(pen, Vector(wound(min(stone.x, stair.foot)).x, stone.y), 0.55, chalk)
}

// Where a point of the flight is when it's wound back round the tower.
fn wound(along: F64) -> Vector {
  Vector(axis - radius * (tau * along / turn_length).cos(), flight.ground * along / stair.foot)
}

fn draw_tower(pen: Pen) {
  box(pen, axis - 2.5, -0.9, 5.0, flight.ground + 1.3, "#3d3352")
  for merlon in 0..3 {
    box(pen, axis - 2.5 + 2.0 * F64(merlon), -1.7, 1.0, 0.9, "#3d3352")
  }

  for half in 0..2 * stair.step_count / stair.steps_per_turn {
    curve = List.filled_by(9, at => wound((F64(half) + F64(at) / 8.0) * turn_length / 2.0))
    line(pen, curve, if half % 2 == 0 { "#c9b6c8" } else { "#6b5b78" }, 0.28)
  }
}
