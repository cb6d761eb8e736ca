import ../rules/orders { Order }
import ../rules/throw { Throw }

test "each shard settles on the step that caused it" (order: Order, throw: Throw) {
  var history = Replay(order.rock, order.block())
  history.tip(throw)
  for chip in history.carving.chips {
    (shard, step) = (place_shard(history, chip, 1.0), chip.blow.step)
    expect stair.floor_at(polygon.center(shard).x) == step
    heights = shard.map(corner => (corner - stair.nose(step)).dot(stair.upward(step))).sorted()
    expect heights[0].abs() < 0.01 and heights[1].abs() < 0.01
  }
}
