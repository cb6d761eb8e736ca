// Straw and iron on the steps. Straw stands up in stalks, and iron is a solid plate.
import browser
import ../rules/dressing { Dressing }
import ../rules/stair
import ../rules/vector { Vector }
import ./flight { heel }
import ./paint { Pen, border, box, disc, fill, ink, line, noise, stroke }

const straw = "#e8c062"
const iron = "#a9bdd1"
const thickness = 0.075

pub fn draw(pen: Pen, dressing: Dressing) {
  for step in 1..=stair.step_count {
    match dressing.on(step) {
      :bare => {}
      :straw => draw_straw(pen, step)
      :iron => draw_iron(pen, step)
    }
  }
}

// A band that's set into the tread, the nose and the riser, so that the stone is seen to touch it.
fn band(step: Int) -> List<Vector> {
  (back, nose, foot) = (heel(step), stair.nose(step), heel(step + 1))
  (down, inward) = (Vector(0.0, thickness), Vector(-thickness, 0.0))
  [back, nose, foot, foot + inward, nose + down + inward, back + down]
}

// A place in the middle of the band. `along` is 0 at the heel, 1 at the nose and 2 at the foot.
fn in_band(step: Int, along: F64) -> Vector {
  (back, nose) = (heel(step), stair.nose(step))
  edge = back + (nose - back) * min(along, 1.0) + Vector(0.0, max(along - 1.0, 0.0) * stair.rise)
  edge + Vector(-thickness, thickness) / 2.0
}

fn draw_straw(pen: Pen, step: Int) {
  fill(pen, band(step), "#b98b3a")
  pen.begin_path()
  for stalk in 0..30 {
    along = if stalk < 24 { 0.08 + F64(stalk) / 25.0 } else { F64(stalk - 18) / 6.0 }
    root = in_band(step, along)
    lean = (if stalk < 24 { -1.57 } else { -0.5 }) + 1.8 * (noise(step, stalk) - 0.5)
    tip = root + Vector.toward(lean) * (0.1 + 0.1 * noise(stalk, step))
    pen.move_to(root.x, root.y)
    pen.line_to(tip.x, tip.y)
  }

  stroke(pen, straw, 0.02)
}

fn draw_iron(pen: Pen, step: Int) {
  fill(pen, band(step), iron)
  border(pen, band(step), ink, 0.015)
  for along in [0.16, 0.44, 0.72, 1.0, 1.65] { disc(pen, in_band(step, along), 0.022, ink) }
}

// A step is only a few pixels wide on the small map. So straw is a tall tuft over it, and iron is a
// square block.
pub fn draw_small(pen: Pen, dressing: Dressing) {
  for step in 1..=stair.step_count {
    middle = stair.mid_tread(step)
    match dressing.on(step) {
      :bare => {}
      :straw => line(pen, [middle, middle + Vector(0.2, -1.1)], straw, 0.3)
      :iron => box(pen, middle.x - stair.tread / 2.0, middle.y - 0.3, stair.tread, 0.75, iron)
    }
  }
}
