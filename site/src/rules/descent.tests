import ./carving { Chip }
import ./helpers {
  bare_then_dressed, dressed, played, played_with, rounded, shape, square, steps, toss,
}
import ./orders { Order, weigh }
import ./outline { Point }
import ./polygon
import ./replay { Replay }
import ./rock { Rock }
import ./survey { distance_to_step, is_sunk }
import ./throw { Speed, Spin, Tilt }
import ./yard { has_arrived }

test "each chip of a square breaks at its step" (rock: Rock, throw: Throw) {
  history = played_with(rock, square(), bare_then_dressed([throw; 3]))
  for chip in history.carving.chips {
    tip = history.frames[chip.blow.tick].pose.place([polygon.in_meters(chip.blow.corner)])[0]
    expect distance_to_step(tip, chip.blow.step) < 0.12
  }
}

// The ticks at which the replay shows the stone this far into the stair. A fast corner goes 5 cm in
// one tick.
fn sunken_ticks(history: Replay, depth: F64 = 0.1) -> List<Int> {
  var ticks = List<Int>()
  for tick, frame in history.frames {
    stone = history.carving.stone_after(history.chips_by(tick))
    if is_sunk(frame.pose.place(polygon.of(stone)), depth) { ticks.push(tick) }
  }

  ticks
}

// The numbers of the chips whose corner is 12 cm from their step as it breaks, or nearer to
// another. A nose counts as hitting a corner from 9 cm away.
fn misplaced_chips(history: Replay) -> List<Int> {
  var numbers = List<Int>()
  for at, chip in history.carving.chips {
    tip = history.frames[chip.blow.tick].pose.place([polygon.in_meters(chip.blow.corner)])[0]
    distances = List.filled_by(24, above => distance_to_step(tip, above + 1))
    named = distances[chip.blow.step - 1]
    if named >= 0.12 or distances.any(other => other < named - 1e-9) { numbers.push(at + 1) }
  }

  numbers
}

test "a real block stays out of the stair, and each chip breaks at the step that it names" (
  order: Order,
  throws: [Throw; 3],
) {
  set_time_limit(2m)
  history = played(order, bare_then_dressed(throws))
  expect misplaced_chips(history) == []
  expect sunken_ticks(history) == []
}

test "a corner that lands on the brink of a step doesn't sink through it" {
  history = each(
    played(:giant, [toss(-180, 60, -21)]),
    played(:abbot, [toss(0, 50, -120), toss(180, 0, -22), toss(57, 60, 70)]),
    played(:carter, [toss(-8, 39, 39)]),
    played(:admiral, [toss(-96, 10, -29), toss(129, 10, 87)]),
  )
  expect misplaced_chips(history) == []
  expect sunken_ticks(history) == []
}

test "a block that slides down the loft's riser stops on the first step" {
  expect sunken_ticks(played(:abbot, [toss(-119, 0, 14)]), depth: 0.04) == []
}

test "the same throw always goes the same way" {
  var first = Carving(:marble, square()), second = Carving(:marble, square())
  expect descend(edit first, Throw {}, 0) == descend(edit second, Throw {}, 0)
  expect first.chips == second.chips and not first.chips.is_empty()
}

test "a wheel rolls down by itself, where a slab thuds to a stop and has to be shoved" {
  slab = shape([(-700, -400), (700, -400), (700, 400), (-700, 400)])
  rim = List.filled_by(18, at => Vector.toward(F64(at * 20).to_radians()) * 0.5)
  thudding = played_with(:slate, slab, [Throw { speed: 10 }]).frames
  rolling = played_with(:slate, rounded(rim), [Throw { speed: 10 }]).frames
  expect thudding[thudding.size - 1].apprentice.shoves >= 2
  expect rolling[rolling.size - 1].apprentice.shoves == 0
  expect rolling.size < thudding.size
}

// The step, impact and angle of each chip that a fresh block loses as it first touches the stair.
fn first_chips(order: Order, tilt: Tilt, speed: Speed, spin: Spin) -> List<(Int, Int, Int)> {
  var carving = Carving(order.rock, order.block()), helper = Apprentice {}
  var stone = Throw { tilt, speed, spin }.launch(order.block()), tick = 1
  while advance(edit stone, edit helper, edit carving, Dressing {}, tick) is none { tick += 1 }
  carving.chips.map(chip => (Int(chip.blow.step), Int(chip.blow.impact), Int(chip.blow.angle)))
}

test "a sharp corner breaks, though a blunt one is struck harder and holds" {
  expect first_chips(:miller, -38, 10, 12) == [(1, 343, 99)]
  expect first_chips(:duchess, -59, 38, 16) == [(3, 427, 96)]
}

test "two corners that land together both break, and the harder blow comes first" {
  expect first_chips(:abbot, 14, 35, 20) == [(3, 536, 157), (3, 433, 102)]

  // Step 2 strikes its corner twice, with its tread and with its nose.
  expect first_chips(:carter, -115, 35, 20) == [(3, 516, 96), (2, 359, 98)]
}

// The step, impact and weight of each chip of a fresh block's first descent.
fn chips_of(order: Order, throw: Throw) -> List<Text> {
  played(order, [throw]).carving.chips.map(chip => {
    "{chip.blow.step}: {chip.blow.impact} cm/s, {weigh(chip.doubled_area).to_fixed(1)} kg"
  })
}

test "straw breaks nothing" {
  opening = toss(-20, 35, 20)
  expect chips_of(:miller, dressed(opening, straw: steps(1, 24))) == []
  expect chips_of(:miller, dressed(opening, straw: steps(4, 24))) == ["3: 532 cm/s, 44.0 kg"]
  expect played(:miller, [dressed(opening, straw: steps(1, 15))]).carving.chips
      .map(chip => chip.blow.step)
    == [16, 22, 24]
}

test "iron breaks deeper, and breaks a corner that would have held" {
  throw = dressed(toss(-20, 35, 20), iron: [3])
  expect chips_of(:miller, throw)[0] == "3: 798 cm/s, 218.3 kg"
  expect first_chips(:giant, -20, 35, 20) == []
  expect chips_of(:giant, throw)[0] == "3: 486 cm/s, 7.1 kg"
}

test "each step's own cover counts, when two are struck at one moment" {
  throw = toss(-115, 35, 20)
  expect chips_of(:carter, dressed(throw, iron: [2]))[..2]
    == ["2: 538 cm/s, 61.2 kg", "3: 516 cm/s, 33.1 kg"]
  expect chips_of(:carter, dressed(throw, straw: steps(3, 24))) == ["2: 359 cm/s, 11.7 kg"]
}

test "dressing doesn't change how a stone moves, until it changes what breaks" (
  order: Order,
  throw: Throw,
) {
  var bare = Carving(order.rock, order.block()), covered = Carving(order.rock, order.block())
  on_bare = descend(edit bare, toss(throw.tilt, throw.speed, throw.spin), 0)
  on_covered = descend(edit covered, throw, 0)
  for tick, frame in on_bare {
    if bare.chips.filter(chip => chip.blow.tick == tick)
        != covered.chips.filter(chip => chip.blow.tick == tick) {
      break
    }

    expect on_covered[tick] == frame
  }
}

// The chips of a block that's dropped flat on the middle of step 8.
fn dropped_flat(rock: Rock, speed: F64) -> List<Chip> {
  var carving = Carving(rock, square()), helper = Apprentice {}
  middle = Vector(7.2, stair.level_at(7.2)) + stair.upward(8) * 0.5
  var stone = Body(square(), middle, F64(0.12).atan(), stair.upward(8) * -speed, 0.0)
  _ = advance(edit stone, edit helper, edit carving, Dressing {}, 1)
  carving.chips
}

test "equal blows are numbered in the outline's order" {
  [first, second] = dropped_flat(:marble, 3.0) else panic("expected two chips")
  expect first.blow.impact == second.blow.impact
  expect [first.blow.corner, second.blow.corner] == square().corners[2..]
}

test "a corner that the first chip carries off makes no chip of its own" {
  [chip] = dropped_flat(:slate, 9.0) else panic("expected one chip")
  expect square().corners[2..].all(corner => not chip.stone_left.covers(corner))
}

data Hit { corner: Point, step: Int, impact: Int, angle: Int }

// Each blow of the coming tick that's enough for its corner, as that corner is now.
fn hard_hits(take stone: Body, carving: Carving, dressing: Dressing) -> List<Hit> {
  stone.fly(tick_seconds)
  var hits = List<Hit>()
  for touch in stone.contacts() {
    at = touch.corner else continue
    if not (1 <= touch.floor <= 24) or dressing.covers[touch.floor - 1] == :straw { continue }
    var impact = (stone.closing_speed(touch) * 100.0).to_int_clamped(0, 10_000)
    if dressing.covers[touch.floor - 1] == :iron { impact += impact / 2 }
    angle = corner_angle(carving.stone(), at)
    if carving.rock.breaks(impact, angle) {
      hits.push(Hit { corner: carving.stone().corners[at], step: touch.floor, impact, angle })
    }
  }

  hits
}

test "every corner that's struck hard enough breaks away, and no lesser blow takes a chip" (
  order: Order,
  throws: [Throw; 3],
) {
  set_time_limit(2m)
  var carving = Carving(order.rock, order.block()), tick = 0
  for throw in bare_then_dressed(throws) {
    var stone = throw.launch(carving.stone()), helper = Apprentice {}
    while not has_arrived(stone) {
      var owed = hard_hits(stone, carving, throw.dressing)
      before = carving.chips.size
      tick += 1
      _ = advance(edit stone, edit helper, edit carving, throw.dressing, tick)

      // Each chip answers the hardest blow that's still owed one, or the first found in a tie. It
      // also settles every other blow to a corner that it carries off.
      for chip in carving.chips[before..] {
        blow = chip.blow
        expect owed.max_by(hit => hit.impact)
          == Hit { corner: blow.corner, step: blow.step, impact: blow.impact, angle: blow.angle }
        owed.retain(
          hit => not chip.shard.has(polygon.in_meters(hit.corner))
            or chip.stone_left.covers(hit.corner)
        )
      }

      expect owed == []
    }
  }
}
