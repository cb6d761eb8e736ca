// The numbered steps, the masonry under them, and the yard at their foot.
import browser
import ../rules/stair
import ../rules/vector { Vector }
import ./paint { Pen, box, fill, line, noise, stroke, write }
import ./wall

pub const ground = stair.level_at(stair.bedding_edge)

pub fn draw(pen: Pen) {
  draw_masonry(pen)
  for step in 1..=stair.step_count { draw_step(pen, step) }
  box(pen, wall.left - 0.15, 0.0, 0.15 - wall.left, 0.16, "#94603a")
  box(pen, wall.left - 0.15, 0.0, 0.15 - wall.left, 0.04, "#c48a55")
  draw_yard(pen)
}

// The back edge of a step's tread.
pub fn heel(step: Int) -> Vector { stair.nose(step - 1) + Vector(0.0, stair.rise) }

// The line of the stair, from the loft to the yard.
pub fn profile() -> List<Vector> {
  var points = List<Vector>()
  for floor in stair.loft..stair.yard { points.extend([stair.nose(floor), heel(floor + 1)]) }
  points
}

fn draw_masonry(pen: Pen) {
  fill(pen, profile() + [Vector(wall.left, ground), Vector(wall.left, 0.0)], "#2a2238")
  for bay in 0..8 {
    x = -1.9 + F64(bay) * 2.8
    pen.begin_path()
    wall.trace_arch(pen, Vector(x, ground + 1.0), 1.0, ground - stair.level_at(x + 1.0) - 1.2)
    pen.fill_style = "#1f192b"
    pen.fill()
    stroke(pen, "#342b45", 0.14)
  }
}

fn draw_step(pen: Pen, step: Int) {
  (back, nose) = (heel(step), stair.nose(step))
  base = nose.y + stair.rise
  slab = [back, nose, Vector(nose.x, base), Vector(back.x - 0.2, base), back - Vector(0.2, 0.0)]
  fill(pen, slab, "hsl(20 15% {46 + (noise(step) * 7.0).to_int_clamped()}%)")
  line(pen, [back + Vector(0.02, 0.02), nose + Vector(-0.02, 0.02)], "#dcc0a0", 0.045)
  write(pen, "{step}", Vector(stair.mid_tread(step).x, base - 0.15), 0.22, "#2a2030")
}

fn draw_yard(pen: Pen) {
  box(pen, -30.0, ground, 90.0, 20.0, "#2a2238")
  box(pen, stair.foot, ground, 40.0, 0.16, "#6f7d4a")
  box(pen, stair.bedding_edge - 0.6, ground, 4.4, 0.16, "#b98b3a")
  for stalk in 0..170 {
    root = Vector(stair.bedding_edge - 0.6 + 4.4 * noise(stalk, 1), ground + 0.14 * noise(stalk, 2))
    tip = root + Vector(noise(stalk, 3) - 0.5, -0.5 * noise(stalk, 4)) * 0.5
    line(pen, [root, tip], if stalk % 2 == 0 { "#e8c062" } else { "#c99a40" }, 0.02)
  }
}
