import ./helpers { bare_then_dressed, played }
import ./orders { Order }

test "a stone leaves at the angle, speed and spin that were set, and falls" (
  order: Order,
  throw: Throw,
) {
  frames = played(order, bare_then_dressed([throw])).frames
  expect frames[0].pose.angle.to_degrees().is_near(F64(throw.tilt), 1e-9)

  // In an eighth of a second it falls about 8 cm, which is too little to reach anything.
  later = frames[30].pose
  expect (later.middle.x - start.x).is_near(F64(throw.speed) / 80.0, 1e-9)
  expect (later.middle.y - start.y).is_near(9.8 / 128.0, 0.003)
  expect later.angle.to_degrees().is_near(F64(throw.tilt) + F64(throw.spin) * 0.75, 1e-6)
}
