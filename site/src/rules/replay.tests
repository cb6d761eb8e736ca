import ./orders { Order }
import ./stair

test "a block goes down three times, and no more" {
  var replay = Replay(:marble, Order.duchess.block())
  for _ in 0..4 { replay.tip(Throw {}) }
  [first, second, third] = replay.descents else panic("expected three descents")
  expect second.start == first.end + 1 and third.end == replay.last_tick()
  expect [0, first.end, second.start, third.end].map(tick => replay.descent_number(tick))
    == [1, 1, 2, 3]
}

test "any game ends in the yard, with each chip at the tick of its blow" (
  order: Order,
  throws: [Throw; 3],
) {
  var replay = Replay(order.rock, order.block())
  for throw in throws { replay.tip(throw) }
  for trip in replay.descents {
    expect replay.frames[trip.end].pose.middle.x >= stair.straw
    expect trip.end - trip.start < 40 * descent.ticks_per_second
  }

  chips = replay.carving.chips
  for tick in chips.map(chip => chip.blow.tick) {
    expect chips[replay.chips_by(tick - 1)..replay.chips_by(tick)]
      == chips.filter(chip => chip.blow.tick == tick)
  }
}
