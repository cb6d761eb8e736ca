// The stone itself. Faces that have been broken are paler than those that came from the quarry.
import browser
import ../rules/body { Pose }
import ../rules/carving { Carving }
import ../rules/outline { next }
import ../rules/polygon
import ../rules/rock { Rock }
import ../rules/vector { Vector }
import ./paint { Pen, border, disc, fill, ink, line, noise, trace_path }

const toward_light = Vector(0.6, -0.8)

// The hue, saturation and lightness.
table tint(rock: Rock) -> (Int, Int, F64) {
  :sandstone => (28, 62, 62.0)
  :limestone => (46, 38, 70.0)
  :marble    => (210, 16, 78.0)
  :granite   => (355, 26, 63.0)
  :slate     => (196, 24, 54.0)
  :flint     => (150, 12, 52.0)
}

pub fn shade(rock: Rock, lighter_by: F64) -> Text {
  (hue, saturation, lightness) = tint(rock)
  "hsl({hue} {saturation}% {(lightness + lighter_by).to_fixed(0)}%)"
}

// Draws the stone as it was when it had lost `chip_count` chips.
pub fn draw(pen: Pen, carving: Carving, chip_count: Int, pose: Pose) {
  corners = pose.place(polygon.of(carving.stone_after(chip_count)))
  block = pose.place(polygon.of(carving.block))
  fill(pen, corners, shade(carving.rock, 0.0))
  for at, from in corners {
    to = corners[next(at, corners.size)]
    light = 15.0 * (from - to).quarter_turn().unit().dot(toward_light)
    freshness = if is_buried((from + to) / 2.0, block) { 10.0 } else { -9.0 }
    bevel = [from, to, inset(to, pose.middle), inset(from, pose.middle)]
    fill(pen, bevel, shade(carving.rock, light + freshness))
  }

  draw_grain(pen, corners, carving.rock, pose)
  border(pen, corners, ink, 0.02)
}

fn inset(corner: Vector, middle: Vector) -> Vector { middle + (corner - middle) * 0.76 }

fn is_buried(point: Vector, block: [Vector]) -> Bool {
  for at, from in block {
    if (block[next(at, block.size)] - from).unit().cross(point - from) < 0.005 { return false }
  }

  true
}

// The veins and specks are fixed in the stone, so that even a round one is seen to turn.
fn draw_grain(pen: Pen, corners: [Vector], rock: Rock, pose: Pose) {
  pen.save()
  trace_path(pen, corners)
  pen.clip()
  pen.translate(pose.origin.x, pose.origin.y)
  pen.rotate(pose.angle)
  pen.global_alpha = 0.3
  dark = shade(rock, -26.0)
  for vein in 0..4 {
    path = List.filled_by(9, at => {
      Vector(F64(at) * 0.2 - 0.8, F64(vein * 7 + at) * 0.035 - 0.55 + 0.07 * noise(vein, at))
    })

    line(pen, path, dark, 0.008 + 0.016 * noise(vein, 20))
  }

  for speck in 0..45 {
    place = Vector(1.6 * noise(speck, 1) - 0.8, 1.1 * noise(speck, 2) - 0.55)
    disc(pen, place, 0.006 + 0.012 * noise(speck, 3), dark)
  }

  pen.restore()
}
