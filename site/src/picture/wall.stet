// The tower's wall, unrolled behind the stair. Everything here is in meters.
import browser
import math { pi }
import ../rules/stair
import ../rules/vector { Vector }
import ./paint { Pen, box, disc, fill, glow, line, noise, stroke }

pub const left = -3.8
const right = stair.foot + 0.3
const top = 0.1
const bottom = stair.level_at(right)
const brick = Vector(0.9, 0.42)

// A place on the wall, this high above a step.
fn above(step: Int, height: F64) -> Vector { stair.mid_tread(step) - Vector(0.0, height) }

const windows: List<Vector> = [8, 12, 16, 20].map(step => above(step, 1.25))
const torches: List<Vector> = [6, 10, 14, 18, 22].map(step => above(step, 1.6))

// `from` and `to` are the corners of what's in view.
pub fn draw(pen: Pen, from: Vector, to: Vector, clock: F64) {
  pen.save()
  trace_silhouette(pen)
  pen.clip(:evenodd)
  box(pen, left, top - 1.0, right - left, bottom + 1.0, "#332a45")
  draw_bricks(pen, from, to)
  for torch in torches {
    glow(pen, torch, 2.6 + 0.08 * (clock * 7.0 + torch.x).sin(), 0.42)
  }

  pen.restore()

  for sill in windows { draw_window(pen, sill) }
  for torch in torches { draw_torch(pen, torch, clock) }
}

// The wall with its battlements, and with holes for the windows.
fn trace_silhouette(pen: Pen) {
  pen.begin_path()
  pen.rect(left, top, right - left, bottom - top)
  for merlon in 0..20 {
    pen.rect(left + F64(merlon) * (right - left - 0.8) / 19.0, top - brick.y, 0.8, brick.y)
  }

  for sill in windows { trace_arch(pen, sill, 0.4, 0.85) }
}

pub fn trace_arch(pen: Pen, sill: Vector, radius: F64, height: F64) {
  pen.move_to(sill.x - radius, sill.y)
  pen.arc(sill.x, sill.y - height, radius, pi, 0)
  pen.line_to(sill.x + radius, sill.y)
  pen.close_path()
}

fn draw_bricks(pen: Pen, from: Vector, to: Vector) {
  for row in count_of(from.y, brick.y) - 1..=count_of(to.y, brick.y) {
    for column in count_of(from.x, brick.x) - 1..=count_of(to.x, brick.x) {
      x = (F64(column) + noise(row)) * brick.x
      lightness = 26 + (noise(row, column) * 5.0).to_int_clamped()
      y = top + F64(row) * brick.y
      box(pen, x, y, brick.x - 0.03, brick.y - 0.03, "hsl(262 19% {lightness}%)")
    }
  }
}

fn count_of(distance: F64, unit: F64) -> Int { (distance / unit).floor().to_int_clamped(-99, 99) }

fn draw_window(pen: Pen, sill: Vector) {
  pen.begin_path()
  trace_arch(pen, sill, 0.44, 0.85)
  stroke(pen, "#6b5b78", 0.12)
  box(pen, sill.x - 0.6, sill.y - 0.04, 1.2, 0.13, "#85728a")
}

fn draw_torch(pen: Pen, flame: Vector, clock: F64) {
  sway = 0.04 * (clock * 9.0 + flame.x).sin()
  line(pen, [flame, flame + Vector(0.0, 0.5)], "#241a20", 0.07)
  box(pen, flame.x - 0.1, flame.y + 0.08, 0.2, 0.08, "#241a20")
  tongue = [Vector(-0.095, -0.03), Vector(sway, -0.32), Vector(0.095, -0.03)]
  fill(pen, tongue.map(point => flame + point), "#ff9838")
  disc(pen, flame, 0.1, "#ff9838")
  disc(pen, flame + Vector(sway * 0.3, 0.01), 0.055, "#ffeaa0")
}
