import ./carving { Carving }
import ./dressing { Dressing }
import ./helpers { bare_then_dressed, dressed, played, steps, toss }
import ./orders { Order }
import ./outline { Point }
import ./polygon
import ./yard { expect_to_reach_yard }

// Tips a throw, and compares what happens with what was forecast.
fn comes_true(edit history: Replay, throw: Throw) {
  forecast = first_landing(history, throw)
  (before, start) = (history.carving.chips.size, history.frames.size)
  first_touch = first_bare_or_iron_touch(history.carving, throw, start)
  history.tip(throw)
  expect history.descents.last()?.start == start
  expect forecast.map(landing => (start + landing.path.size, Int(landing.step))) == first_touch
  if forecast is some(landing) {
    tick = start + landing.path.size
    expect history.frames[tick].pose == landing.pose
    expect history.chips_by(tick - 1) == before
    expect history.carving.chips.filter(chip => tick <= chip.blow.tick <= tick + 24)
      == landing.chips
  } else {
    expect history.carving.chips.size == before
    expect_to_reach_yard(history, history.descents[history.descents.size - 1])
  }
}

// The tick and the step. Until then, the stone moves as it would if every step had straw.
fn first_bare_or_iron_touch(take carving: Carving, throw: Throw, start: Int) -> (Int, Int)? {
  var stone = throw.launch(carving.stone()), helper = Apprentice {}, tick = start
  padded = Dressing { covers: [:straw; 24] }
  while not has_arrived(stone) {
    tick += 1
    var ahead = copy stone
    ahead.fly(1.0 / 240.0)
    for touch in ahead.contacts() {
      if 1 <= touch.floor <= 24 and throw.dressing.covers[touch.floor - 1] != :straw {
        return (tick, touch.floor)
      }
    }

    _ = advance(edit stone, edit helper, edit carving, padded, tick)
  }

  none
}

test "the forecast has just the chips of the first touch, and of the next tenth of a second" (
  order: Order,
  throws: [Throw; 3],
) {
  set_time_limit(2m)
  var history = played(order, [])
  for throw in bare_then_dressed(throws) { comes_true(edit history, throw) }
}

test "the forecast follows the stone over straw, however far down that goes" (
  order: Order,
  throw: Throw,
  last_straw: StepNumber,
) {
  set_time_limit(2m)
  var history = played(order, [])
  for padded in bare_then_dressed([dressed(throw, straw: steps(1, last_straw)); 2]) {
    comes_true(edit history, padded)
  }
}

test "the forecast comes true for a descent that's set up again, whatever stock is left" (
  order: Order,
  throw: Throw,
) {
  set_time_limit(2m)
  var history = played(order, bare_then_dressed([throw]))
  for _ in 0..2 { comes_true(edit history, history.throw_again(0)) }
}

test "there's no landing if every step has straw, or if the stone flies over those that don't" {
  var history = played(:miller, [])
  throw = dressed(toss(-20, 35, 20), straw: steps(each(1, 3), 24))
  expect first_landing(history, throw) is none
  comes_true(edit history, throw)
}

test "a stone that has crossed 15 steps of straw lands on the next" {
  var history = played(:miller, [])
  throw = dressed(toss(-20, 35, 20), straw: steps(1, 15))
  expect first_landing(history, throw)?.chips.map(chip => Int(chip.blow.step)) == [16]
  comes_true(edit history, throw)
}

test "a corner that's struck from behind is in the piece that falls" {
  (order, throw, step, angle, tip) = each(
    (Order.admiral, Throw { tilt: 68, speed: 32, spin: 100 }, 3, 91, Point { x: 760, y: 280 }),
    (Order.giant, Throw { tilt: -38, speed: 4, spin: 120 }, 1, 90, Point { x: -720, y: -470 }),
  )
  landing = first_landing(played(order, []), throw) else panic("no landing")
  [chip] = landing.chips else panic("expected one chip")
  expect chip.blow.step == step and chip.blow.angle == angle
  expect chip.shard.has(polygon.in_meters(tip))
  expect not chip.stone_left.covers(tip)
}
