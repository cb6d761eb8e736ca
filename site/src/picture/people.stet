// The sculptor, the apprentice and the customer.
import browser
import ../rules/apprentice { Apprentice }
import ../rules/orders { Order }
import ../rules/stair
import ../rules/vector { Vector }
import ./flight
import ./paint { Pen, box, chalk, disc, fill, gold, ink, line, write }

const skin = "#b8734e"
const boots = "#4a2c20"

fn path(pairs: [(F64, F64)]) -> List<Vector> { pairs.map(((x, y)) => Vector(x, y)) }

pub fn draw_sculptor(pen: Pen, clock: F64) {
  pen.save()
  pen.translate(-2.4, 0)
  draw_deck_chair(pen)
  line(pen, path([(0.0, -0.42), (0.35, -0.55), (0.72, -0.42)]), "#2f5a66", 0.15)
  line(pen, path([(0.76, -0.4), (0.78, -0.55)]), ink, 0.1)
  line(pen, path([(-0.3, -0.76), (-0.03, -0.46)]), "#f3ead8", 0.27)
  disc(pen, Vector(-0.08, -0.6), 0.19 + 0.012 * (clock * 2.0).sin(), "#f3ead8")
  line(pen, path([(-0.22, -0.76), (0.14, -0.7), (0.36, -0.85)]), "#d9ccb4", 0.09)
  disc(pen, Vector(0.38, -0.86), 0.055, skin)
  disc(pen, Vector(-0.43, -1.0), 0.15, skin)
  fill(pen, path([(-0.46, -0.93), (-0.28, -1.0), (-0.2, -0.78)]), "#4a2c20")
  line(pen, path([(-0.61, -1.02), (-0.35, -1.15)]), ink, 0.13)
  for snore in 0..3 {
    age = (clock * 0.3 + F64(snore) / 3.0).floor_mod(1.0)
    place = Vector(-0.25 + 0.3 * age, -1.3 - 0.7 * age)
    write(pen, "z", place, 0.16 + 0.2 * age, "rgb(255 246 224 / {1.0 - age})")
  }

  pen.restore()
}

fn draw_deck_chair(pen: Pen) {
  line(pen, path([(-0.66, -0.95), (0.3, -0.02)]), "#b47a48", 0.05)
  line(pen, path([(-0.55, -0.02), (0.42, -0.42)]), "#b47a48", 0.05)
  line(pen, path([(-0.66, -0.95), (-0.3, -0.45), (-0.05, -0.3), (0.42, -0.42)]), "#d1483f", 0.07)
}

pub fn draw_apprentice(pen: Pen, helper: Apprentice) {
  is_shoving = helper.shoving_to is not none

  // The hips follow the average of the floor nearby, so that they don't jerk at each step.
  var level = 0.0
  for sample in -4..=4 { level += stair.level_at(helper.x + F64(sample) * 0.06) / 9.0 }
  hips = Vector(helper.x, level - 0.48)
  for side in [-1.0, 1.0] {
    x = helper.x + side * 0.2 * (helper.x * 4.2).sin()
    foot = Vector(x, stair.level_at(x) - 0.04)
    line(pen, [hips, (hips + foot) / 2.0 + Vector(0.06, 0.0), foot], "#c9b08a", 0.09)
  }

  spine = if is_shoving { Vector(0.24, -0.17) } else { Vector(0.03, -0.3) }
  hand = hips + spine + (if is_shoving { Vector(0.36, 0.2) } else { Vector(0.1, 0.28) })
  head = hips + spine * 1.7
  line(pen, [hips, hips + spine], "#3f9c86", 0.23)
  line(pen, [hips + spine, hand], "#2d7566", 0.08)
  disc(pen, hand, 0.045, skin)
  disc(pen, head, 0.12, skin)
  disc(pen, head + Vector(0.06, 0.0), 0.016, ink)
  cap = path([(0.13, -0.05), (-0.13, 0.0), (-0.24, -0.16), (0.04, -0.17)])
  fill(pen, cap.map(point => head + point), "#d1483f")
}

// The color of a customer's coat, and how tall they are.
table build(order: Order) -> (Str, F64) {
  :miller  => ("#7f9cc4", 1.0)
  :duchess => ("#d0508c", 1.05)
  :giant   => ("#6f8c48", 1.7)
  :abbot   => ("#8c6040", 0.95)
  :carter  => ("#d07c38", 1.0)
  :admiral => ("#3558a8", 1.05)
}

table hat(order: Order) -> (Str, List<(F64, F64)>) {
  :miller  => (chalk, [(-0.16, 0.0), (-0.2, -0.16), (0.24, -0.2), (0.16, 0.0)])
  :duchess => ("#ffd6e8", [(-0.14, -0.03), (0.3, -0.58), (0.16, 0.04)])
  :giant   => ("#8a4526", [(-0.16, 0.0), (-0.14, -0.16), (0.0, -0.1), (0.12, -0.17), (0.17, 0.1)])
  :abbot   => (gold, [(-0.14, 0.0), (-0.17, -0.2), (0.0, -0.42), (0.17, -0.2), (0.14, 0.0)])
  :carter  => ("#e8c062", [(-0.34, 0.01), (-0.12, -0.06), (0.0, -0.2), (0.12, -0.06), (0.34, 0.01)])
  :admiral => (ink, [(-0.36, 0.02), (-0.1, -0.24), (0.1, -0.24), (0.36, 0.02)])
}

// `joy` is how high they're waving, from 0 to 1. Their boots stay planted on the yard.
pub fn draw_customer(pen: Pen, order: Order, joy: F64) {
  (coat, height) = build(order)
  (hat_color, hat_corners) = hat(order)
  pen.save()
  pen.translate(stair.bedding_edge + 3.4, flight.ground + 0.06)
  pen.scale(height, height)
  line(pen, path([(-0.34, 0.0), (0.34, 0.0)]), "#00000040", 0.06)
  fill(pen, path([(-0.3, -0.06), (-0.15, -1.05), (0.15, -1.05), (0.3, -0.06)]), coat)
  box(pen, -0.22, -0.66, 0.44, 0.06, "#00000050")
  for heel in [-0.08, 0.16] {
    line(pen, path([(heel, -0.03), (heel - 0.12, -0.03)]), boots, 0.08)
  }

  hand = Vector(-0.42, -0.72 - 0.6 * joy)
  line(pen, [Vector(-0.1, -0.98), hand], coat, 0.1)
  disc(pen, hand, 0.055, skin)
  disc(pen, Vector(0.0, -1.18), 0.15, skin)
  disc(pen, Vector(-0.15, -1.15), 0.035, skin)
  disc(pen, Vector(-0.08, -1.19), 0.018, ink)
  fill(pen, path(hat_corners).map(point => point - Vector(0.0, 1.25)), hat_color)
  pen.restore()
}
