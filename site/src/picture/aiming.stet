// The hoist, and the marks that show what a throw will do.
import browser
import math { pi }
import ../rules/body { Pose }
import ../rules/forecast { Landing }
import ../rules/outline { Outline }
import ../rules/polygon
import ../rules/throw { Throw, start }
import ../rules/vector { Vector }
import ./paint { Pen, border, chalk, disc, fill, line, warning_red }

// How much longer the arrow gets for each unit of speed.
pub const arrow_per_speed = 0.045

const timber = "#5a3829"
const mast = Vector(-1.5, -2.35)
const pulley = Vector(start.x - 0.11, mast.y)

pub fn draw_hoist(pen: Pen, is_loaded: Bool) {
  line(pen, [Vector(mast.x, -0.05), mast - Vector(0.0, 0.15)], timber, 0.13)
  line(pen, [mast - Vector(0.2, 0.0), pulley], timber, 0.11)
  line(pen, [mast + Vector(0.0, 0.7), mast + Vector(0.7, 0.0)], timber, 0.08)
  hook = if is_loaded { start } else { Vector(start.x, mast.y + 0.5) }
  hand = Vector(-2.02, -0.86)
  rope = [
    hand,
    mast + Vector(-0.22, -0.07),
    pulley - Vector(0.0, 0.11),
    Vector(start.x, mast.y),
    hook,
  ]
  line(pen, rope, "#f0d9a8", 0.025)
  disc(pen, pulley, 0.11, "#35262b")
  disc(pen, pulley, 0.035, "#c48a55")
}

pub fn draw_landing(pen: Pen, stone: Outline, landing: Landing) {
  for at in 0..landing.path.size by 9 { disc(pen, landing.path[at], 0.025, "#fff6e0c0") }
  ghost = landing.pose.place(polygon.of(stone))
  fill(pen, ghost, "#fff6e030")
  pen.set_line_dash([0.08, 0.07])
  border(pen, ghost, chalk, 0.02)
  pen.set_line_dash(List<F64>())
  mark_chips(pen, landing, landing.pose)
}

pub fn mark_chips(pen: Pen, landing: Landing, pose: Pose) {
  for chip in landing.chips {
    fill(pen, pose.place(chip.shard), warning_red)
    border(pen, pose.place(chip.shard), warning_red, 0.03)
  }
}

pub fn draw_arrows(pen: Pen, aim: Throw) {
  if aim.speed > 0 { draw_arrow(pen, [speed_tip(0), speed_tip(aim.speed)]) }
  if aim.spin != 0 {
    sweep = F64(aim.spin) / 95.0
    arc = List.filled_by(13, at => start + Vector.toward(sweep * F64(at) / 12.0 - pi / 2.0) * 1.02)
    draw_arrow(pen, arc)
  }
}

fn speed_tip(speed: Int) -> Vector { start + Vector(1.05 + F64(speed) * arrow_per_speed, 0.0) }

fn draw_arrow(pen: Pen, shaft: [Vector]) {
  tip = shaft[shaft.size - 1]
  heading = (tip - shaft[shaft.size - 2]).unit()
  head = [Vector(0.17, 0.0), Vector(-0.04, 0.12), Vector(-0.04, -0.12)].map(
    point => tip + point.turned(heading)
  )
  line(pen, shaft, "#6b3a4a", 0.09)
  border(pen, head, "#6b3a4a", 0.04)
  line(pen, shaft, chalk, 0.05)
  fill(pen, head, chalk)
}
