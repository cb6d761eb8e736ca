import ./helpers { bare_then_dressed, played, rounded, square, toss }
import ./orders { Order }
import ./throw { Throw }

type TenthsOfADegree = Int where 0 <= it < 3600

test "a pattern fits itself, however it's turned, flipped, moved or sized" (turn: TenthsOfADegree) {
  set_time_limit(2m)
  shape = each(Shape.wheel, Shape.wedge, Shape.egg)
  flipped = shape.corners().reversed().map(corner => Vector(corner.x, -corner.y))
  model = if each(false, true) { flipped } else { shape.corners() }
  heading = Vector.toward((F64(turn) / 10.0).to_radians())
  stone = rounded(model.map(corner => corner.turned(heading) * 0.6 + Vector(0.3, 0.1)))
  expect fit(stone, shape).likeness >= 99
  expect Shape.all.all(other => other == shape or fit(stone, other).likeness < 40)
}

// A point of likeness is at least 0.15% of the stone, and this allows a tenth of that.
test "no turn or flip of the chalk line covers more of a carved stone" (
  order: Order,
  throw: Throw,
) {
  set_time_limit(2m)
  stone = played(order, bare_then_dressed([throw])).carving.stone()
  corners = polygon.centered(polygon.of(stone))
  chalk = polygon.centered(fit(stone, order.shape).pattern)
  most = shared_area(chalk, corners) + 0.00015 * polygon.area(corners)
  for face in [chalk, chalk.reversed().map(corner => Vector(corner.x, -corner.y))] {
    for half_degrees in 0..720 {
      heading = Vector.toward((F64(half_degrees) / 2.0).to_radians())
      expect shared_area(face.map(corner => corner.turned(heading)), corners) <= most
    }
  }
}

test "a stone gets the likeness of its best fit, though that's at an awkward angle" {
  wedge = played(:giant, [toss(12, 52, 9), toss(1, 60, 0), toss(-109, 47, 6)])
  expect fit(wedge.carving.stone(), :wedge).likeness == 73
  egg = played(:duchess, [toss(-66, 41, -114), toss(76, 23, 42), toss(30, 19, 39)])
  expect fit(egg.carving.stone(), :egg).likeness == 60
}

test "a square is 40% of a wheel" {
  // A circle of the same area leaves 9.05% of a square outside it, and 1 - 9.05 / 15 is 0.40.
  expect fit(square(), :wheel).likeness == 40
  expect polygon.area(fit(square(), :wheel).pattern).is_near(1.0, 1e-9)
}
