import ../rules/helpers { bare_then_dressed, played, toss }
import ../rules/orders { Order }
import ../rules/throw { Throw }

test "each shard settles on the step that caused it" (order: Order, throw: Throw) {
  history = played(order, bare_then_dressed([throw]))
  for chip in history.carving.chips {
    (shard, step) = (place_shard(history, chip, 1.0), chip.blow.step)
    expect stair.floor_at(polygon.center(shard).x) == step
    heights = shard.map(corner => (corner - stair.nose(step)).dot(stair.upward(step))).sorted()
    expect heights[0].abs() < 0.01 and heights[1].abs() < 0.01
  }
}

test "two shards that break together settle apart" {
  history = played(:abbot, [toss(14, 35, 20)])
  places = history.carving.chips[..2].map(chip => polygon.center(place_shard(history, chip, 1.0)))
  expect (places[0].x - places[1].x).abs().is_near(0.2, 1e-6)
}
