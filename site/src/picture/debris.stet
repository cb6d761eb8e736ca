// The chips. Each flies from its break, settles on the step that caused it, and gets a tag there.
// All of it follows from the tick, so a replay can be wound backward.
import browser
import math { pi }
import ../rules/carving { Chip }
import ../rules/descent { landing_ticks, tick_seconds }
import ../rules/outline { next }
import ../rules/polygon
import ../rules/replay { Replay }
import ../rules/stair
import ../rules/vector { Vector }
import ../words
import ./boulder
import ./paint { Pen, border, chalk, disc, fill, ink, line, noise, write }

const flying_seconds = 0.7
const label_seconds = 1.0

// Each descent's chips have their own color.
pub const descent_colors: List<Literal> = ["#ffc247", "#7fd6c2", "#ff9ab0"]

pub fn color_of(history: Replay, chip: Chip) -> Literal {
  descent_colors[history.descent_number(chip.blow.tick) - 1]
}

pub fn draw(pen: Pen, history: Replay, playhead: F64) {
  chips = history.carving.chips[..history.chips_by(playhead.to_int_clamped())]
  for at, chip in chips {
    age = (playhead - F64(chip.blow.tick)) * tick_seconds
    shard = place_shard(history, chip, min(age / flying_seconds, 1.0))
    fill(pen, shard, if age < 0.1 { chalk } else { boulder.shade(history.carving.rock, 6.0) })
    border(pen, shard, ink, 0.01)
    tags_above = chips[..at].count(other => other.blow.step == chip.blow.step)
    draw_tag(pen, at + 1, tag_place(chip.blow.step, tags_above), color_of(history, chip))
    if age < label_seconds {
      draw_dust(pen, chip, break_place(history, chip), age / label_seconds)
      if at == chips.size - 1 {
        draw_labels(pen, history, chip.blow.tick, age / label_seconds)
      }
    }
  }
}

fn chips_during(history: Replay, first_tick: Int, last_tick: Int) -> [Chip] {
  history.carving.chips[history.chips_by(first_tick - 1)..history.chips_by(last_tick)]
}

fn break_place(history: Replay, chip: Chip) -> Vector {
  polygon.center(history.frames[chip.blow.tick].pose.place(chip.shard))
}

// `progress` goes from 0 at the break to 1 when the shard lies on its longest face.
fn place_shard(history: Replay, chip: Chip, progress: F64) -> List<Vector> {
  broken = history.frames[chip.blow.tick].pose.place(chip.shard)
  corners = polygon.centered(broken)
  (face, height) = longest_face(corners)
  x = stair.nose(chip.blow.step).x - 0.25 - 0.4 * scatter(history, chip)
  rest = Vector(x, stair.level_at(x) - height)
  from = polygon.center(broken)
  hop = (1.5 + 2.0 * noise(chip.blow.tick, 1)) * progress * (1.0 - progress)
  center = from + (rest - from) * progress - Vector(0.0, hop)
  floor = -stair.upward(chip.blow.step).quarter_turn()
  heading = Vector.toward((face.cross(floor).atan2(face.dot(floor)) - 2.0 * pi) * progress)
  corners.map(corner => center + corner.turned(heading))
}

// How far back a shard settles, from 0 to 1. Those of one moment are spread out evenly.
fn scatter(history: Replay, chip: Chip) -> F64 {
  together = chips_during(history, chip.blow.tick, chip.blow.tick)
  turn = together.find_where(other => other.blow == chip.blow) else panic("the chip isn't listed")
  (noise(chip.blow.tick) + F64(turn) / F64(together.size)).floor_mod(1.0)
}

// The longest edge, and its distance from the origin.
fn longest_face(corners: [Vector]) -> (Vector, F64) {
  var face = Vector {}, height = 0.0
  for at, from in corners {
    edge = corners[next(at, corners.size)] - from
    if edge.length() > face.length() { (face, height) = (edge, from.cross(edge.unit())) }
  }

  (face, height)
}

fn tag_place(step: Int, tags_above: Int) -> Vector {
  stair.mid_tread(step) + Vector(0.0, stair.rise + 0.22 + 0.33 * F64(tags_above))
}

fn draw_tag(pen: Pen, number: Int, place: Vector, color: Str) {
  line(pen, [place - Vector(0.0, 0.21), place], color, 0.02)
  disc(pen, place, 0.135, color)
  write(pen, "{number}", place, 0.16, ink)
}

fn draw_dust(pen: Pen, chip: Chip, origin: Vector, progress: F64) {
  spread = progress.sqrt() * F64(chip.blow.impact) / 500.0
  for puff in 0..10 {
    way = Vector.toward(-pi * noise(chip.blow.tick, puff)) * (0.2 + noise(puff, chip.blow.tick))
    disc(
      pen,
      origin + way * spread * 0.6,
      0.2 * spread,
      "rgb(255 230 200 / {0.2 * (1.0 - progress)})",
    )
    grit = origin + way * spread * 1.6 + Vector(0.0, 1.5 * progress * progress)
    disc(pen, grit, 0.018, "rgb(255 240 210 / {1.0 - progress})")
  }
}

// Each chip of this landing gets a label, and they're stacked with the first on top.
fn draw_labels(pen: Pen, history: Replay, tick: Int, progress: F64) {
  chips = chips_during(history, tick - landing_ticks, tick)
  lowest = break_place(history, chips[0]) - Vector(0.0, 1.6 + 0.3 * progress)
  pen.global_alpha = min(3.0 - 3.0 * progress, 1.0)
  for at, chip in chips {
    place = lowest - Vector(0.0, 0.38 * F64(chips.size - 1 - at))
    line(pen, [place - Vector(0.85, 0.0), place + Vector(0.85, 0.0)], "#181322d0", 0.34)
    write(pen, "Step {chip.blow.step}: −{words.kilos(chip.doubled_area)}", place, 0.2, chalk)
  }

  pen.global_alpha = 1.0
}
