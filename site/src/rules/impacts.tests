// Compares each chip with how its corner really moves. Nothing here asks the game's `contacts` or
// `closing_speed`. Speeds come from watching a point move, and the steps from survey.tests.
import ./apprentice { Apprentice }
import ./body { Body, Pose }
import ./carving { Blow, Carving }
import ./descent { advance }
import ./dressing { Cover }
import ./helpers { bare_then_dressed, dressed, fine_wheel, played, steps, toss }
import ./orders { Order }
import ./polygon
import ./rock { Impact, corner_angle }
import ./survey { nose_of, out_of_riser, out_of_tread }
import ./throw { Throw }
import ./vector { Vector }

const ticks_a_second = 240.0

type Surface = tread | riser | nose

// A way in which a step could be meeting a corner. Where two surfaces are about as likely, the game
// may choose, and `is_certain` is false.
data Touch {
  corner: Int,
  step: Int,
  surface: Surface,
  point: Vector,
  push: Vector,
  is_certain: Bool,
}

fn touches(corners: [Vector]) -> List<Touch> {
  var found = List<Touch>()
  for step in 1..=24 {
    if (nose_of(step).x - corners[0].x).abs() > 4.0 { continue }
    found.append(face_touches(corners, step) + nose_touches(corners, step))
  }

  found
}

fn face_touches(corners: [Vector], step: Int) -> List<Touch> {
  var found = List<Touch>()
  (nose, heel) = (nose_of(step), nose_of(step - 1).x)
  for corner, point in corners {
    behind = nose.x - point.x
    below = point.y - (nose.y - 0.12 * behind)
    if behind < 0.0 or below <= 0.0 { continue }
    if behind < below {
      is_certain = below < 0.3
      found.push(Touch { corner, step, surface: :riser, point, push: out_of_riser, is_certain })
    } else {
      is_certain = point.x > heel
      found.push(Touch { corner, step, surface: :tread, point, push: out_of_tread, is_certain })
    }
  }

  found
}

// A nose strikes the nearest corner within 9 cm, square to a face that it has gone behind.
fn nose_touches(corners: [Vector], step: Int) -> List<Touch> {
  point = nose_of(step)
  tip = corners.min_by(other => (other - point).length()) else panic("no corners")
  if (tip - point).length() >= 0.09 { return [] }
  corner = corners.find(tip) else panic("no tip")
  faces = List.filled_by(corners.size, at => {
    edge = corners[(at + 1) % corners.size] - corners[at]
    inward = Vector(-edge.y, edge.x) / edge.length()
    (inward, (point - corners[at]).dot(inward))
  })

  faces.filter(((_, depth)) => 0.0 < depth < 0.15).map(((push, depth)) => {
    is_certain = push.x > 0.0 and push.y < 0.0 and faces.all(other => other.1 >= depth)
    Touch { corner, step, surface: :nose, point, push, is_certain }
  })
}

// Where the speck of stone that's at this point will be, if nothing stops it.
fn carried(take stone: Body, point: Vector, seconds: F64) -> Vector {
  speck = (point - stone.pose().origin).turned(Vector.toward(-stone.angle))
  stone.fly(seconds)
  stone.pose().place([speck])[0]
}

// In centimeters a second.
fn approach(stone: Body, touch: Touch) -> F64 {
  travel = carried(stone, touch.point, 1e-5) - carried(stone, touch.point, -1e-5)
  -travel.dot(touch.push) / 2e-5 * 100.0
}

// A speed is rounded down to a whole number, and on iron, so is one and a half times that.
fn counted(speed: F64, cover: Cover) -> Impact {
  factor = match cover {
    :bare => 1.0
    :straw => 0.0
    :iron => 1.5
  }

  (speed.floor() * factor).floor().to_int_clamped(0, 15_000)
}

fn is_rounded_from(impact: Impact, speed: F64, cover: Cover) -> Bool {
  impact == counted(speed - 0.01, cover) or impact == counted(speed + 0.01, cover)
}

fn push_of(blow: Blow, angle: F64) -> Vector { -blow.toward_step.turned(Vector.toward(angle)) }

// Plays a game tick by tick. Returns the surface that took each chip, and whatever was wrong.
fn watch(order: Order, throws: [Throw]) -> (List<Surface>, List<Text>) {
  var surfaces = List<Surface>(), faults = List<Text>()
  var carving = Carving(order.rock, order.block()), tick = 0
  for trip in played(order, throws).descents {
    var stone = trip.throw.launch(carving.stone()), helper = Apprentice {}
    covers = trip.throw.dressing.covers
    for _ in trip.start..trip.end {
      var landing = copy stone
      landing.fly(1.0 / ticks_a_second)
      (outline, before) = (copy carving.stone(), carving.chips.size)
      met = touches(landing.pose().place(polygon.of(outline)))
      tick += 1
      _ = advance(edit stone, edit helper, edit carving, trip.throw.dressing, tick)

      for chip in carving.chips[before..] {
        cause = met.first_where(touch => {
          outline.corners[touch.corner] == chip.blow.corner
            and touch.step == chip.blow.step
            and (touch.push - push_of(chip.blow, landing.angle)).length() < 1e-6
            and is_rounded_from(chip.blow.impact, approach(landing, touch), covers[touch.step - 1])
        })

        match cause {
          some(touch) => surfaces.push(touch.surface)
          none => faults.push("Nothing struck the chip of tick {tick} as it says.")
        }
      }

      for touch in met.filter(touch => touch.is_certain) {
        impact = counted(approach(landing, touch) - 0.01, covers[touch.step - 1])
        is_enough = order.rock.breaks(impact, corner_angle(outline, touch.corner))
        if is_enough and carving.stone().covers(outline.corners[touch.corner]) {
          faults.push("A corner outlasted a blow from step {touch.step} at tick {tick}.")
        }
      }
    }
  }

  (surfaces, faults)
}

test "each impact is the speed at which its corner met its step, and no hard one is missed" (
  order: Order,
  throws: [Throw; 3],
) {
  set_time_limit(2m)
  expect watch(order, bare_then_dressed(throws)).1 == []
}

test "that holds for treads, risers and noses alike" {
  (surfaces, faults) = watch(:miller, fine_wheel)
  expect faults == []
  expect Surface.all.all(surface => surfaces.has(surface))
}

test "iron covers treads, risers and noses alike" {
  throw = dressed(toss(170, 4, 50), straw: steps(7, 24), iron: steps(1, 6))
  (surfaces, faults) = watch(:miller, [throw])
  expect faults == []
  expect Surface.all.all(surface => surfaces.has(surface))
}

// The pose, velocity and spin that three frames of free flight lead up to, one tick later.
fn extrapolated(poses: [Pose]) -> (Pose, Vector, F64)? {
  [first, second, third] = poses else return none
  fall = Vector(0.0, 9.8 / ticks_a_second / ticks_a_second)
  if (third.middle - second.middle * 2.0 + first.middle - fall).length() > 1e-9 { return none }
  (stride, turn) = (third.middle - second.middle + fall, third.angle - second.angle)
  middle = third.middle + stride
  origin = middle + (third.origin - third.middle).turned(Vector.toward(turn))
  (
    Pose { origin, middle, angle: third.angle + turn },
    stride * ticks_a_second,
    turn * ticks_a_second,
  )
}

// For each chip that ends a flight, whether its impact is the one that the replay's frames show.
fn impacts_as_shown(order: Order, throws: [Throw]) -> List<Bool> {
  history = played(order, throws)
  history.carving.chips.filter_map(chip => {
    blow = chip.blow
    run_up = history.frames[blow.tick - 3..blow.tick]
    if run_up.any(frame => not frame.jolt.is_near(9.8 / ticks_a_second, 1e-9)) { return none }
    (pose, velocity, spin) = try extrapolated(run_up.map(frame => frame.pose))
    tip = pose.place([polygon.in_meters(blow.corner)])[0]
    cover = throws[history.descent_number(blow.tick) - 1].dressing.covers[blow.step - 1]
    [tip, nose_of(blow.step)].any(point => {
      arm = point - pose.middle
      speed = -(velocity + Vector(-arm.y, arm.x) * spin).dot(push_of(blow, pose.angle))
      (point - tip).length() < 0.09 and is_rounded_from(blow.impact, speed * 100.0, cover)
    })
  })
}

test "a chip that ends a flight has the impact that the replay's own frames show" (
  order: Order,
  throws: [Throw; 3],
) {
  set_time_limit(2m)
  expect not impacts_as_shown(order, bare_then_dressed(throws)).has(false)
}

test "most of a wheel's chips end a flight" {
  expect impacts_as_shown(:miller, fine_wheel).count(is_right => is_right) * 2
    > played(:miller, fine_wheel).carving.chips.size
}
