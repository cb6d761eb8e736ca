import ./orders { Order }

test "the forecast comes true" (order: Order, throws: [Throw; 2]) {
  var history = Replay(order.rock, order.block())
  for throw in throws {
    landing = first_landing(history, throw)
    (before, tick) = (history.carving.chips.size, history.frames.size + landing.path.size)
    history.tip(throw)
    expect history.frames[tick].pose == landing.pose
    expect history.chips_by(tick - 1) == before
    expect history.carving.chips.first_where(chip => chip.blow.tick == tick) == landing.chip
  }
}
