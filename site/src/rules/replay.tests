import ./helpers { bare_then_dressed, dressed, played, steps, toss }
import ./orders { Order }

test "a block goes down three times, and no more" {
  var replay = played(:duchess, [])
  for _ in 0..4 { replay.tip(Throw {}) }
  [first, second, third] = replay.descents else panic("expected three descents")
  expect second.start == first.end + 1 and third.end == replay.last_tick()
  expect [0, first.end, second.start, third.end].map(tick => replay.descent_number(tick))
    == [1, 1, 2, 3]
}

test "each chip appears at the tick of its blow" (order: Order, throws: [Throw; 3]) {
  replay = played(order, bare_then_dressed(throws))
  chips = replay.carving.chips
  for tick in chips.map(chip => chip.blow.tick) {
    expect chips[replay.chips_by(tick - 1)..replay.chips_by(tick)]
      == chips.filter(chip => chip.blow.tick == tick)
  }
}

test "tipping spends the dressing, touched or not, and no more than is left" {
  var replay = played(:miller, [dressed(Throw { speed: 60 }, straw: steps(1, 24))])
  replay.tip(dressed(Throw { speed: 60 }, straw: steps(5, 24), iron: steps(1, 4)))
  expect replay.stock() == Stock { bales: 4, plates: 2 }
  replay.tip(dressed(Throw {}, straw: steps(1, 5)))
  replay.tip(dressed(Throw {}, iron: steps(1, 3)))
  expect replay.descents.size == 2
  replay.tip(dressed(Throw {}, straw: steps(1, 4), iron: [5, 6]))
  expect replay.is_complete() and replay.stock() == Stock { bales: 0, plates: 0 }
}

test "a throw comes back whole while the stock lasts, and can be tipped when it doesn't" {
  first = dressed(toss(40, 60, -60), straw: steps(4, 24), iron: [1, 2, 3])
  var replay = played(:miller, [first])
  expect replay.throw_again(0) == first
  replay.tip(dressed(toss(-90, 50, 75), straw: steps(1, 24)))
  expect replay.throw_again(0) == dressed(toss(40, 60, -60), straw: [4, 5, 6], iron: [1, 2, 3])
  expect replay.throw_again(1) == dressed(toss(-90, 50, 75), straw: [1, 2, 3])
  replay.tip(replay.throw_again(0))
  expect replay.is_complete() and replay.stock() == Stock { bales: 0, plates: 0 }
}
