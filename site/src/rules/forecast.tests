import ./helpers { bare_then_dressed }
import ./orders { Order }
import ./outline { Point }
import ./polygon

test "the forecast has just the chips of the first touch, and of the next tenth of a second" (
  order: Order,
  throws: [Throw; 3],
) {
  set_time_limit(2m)
  var history = Replay(order.rock, order.block())
  for throw in bare_then_dressed(throws) {
    landing = first_landing(history, throw)
    (before, tick) = (history.carving.chips.size, history.frames.size + landing.path.size)
    history.tip(throw)
    expect history.frames[tick].pose == landing.pose
    expect history.chips_by(tick - 1) == before
    expect history.carving.chips.filter(chip => tick <= chip.blow.tick <= tick + 24)
      == landing.chips
  }
}

test "a corner that's struck from behind is in the piece that falls" {
  (order, throw, step, angle, tip) = each(
    (Order.admiral, Throw { tilt: 68, speed: 32, spin: 100 }, 3, 91, Point { x: 760, y: 280 }),
    (Order.giant, Throw { tilt: -38, speed: 4, spin: 120 }, 1, 90, Point { x: -720, y: -470 }),
  )
  landing = first_landing(Replay(order.rock, order.block()), throw)
  [chip] = landing.chips else panic("expected one chip")
  expect chip.blow.step == step and chip.blow.angle == angle
  expect chip.shard.has(polygon.in_meters(tip))
  expect not chip.stone_left.covers(tip)
}
