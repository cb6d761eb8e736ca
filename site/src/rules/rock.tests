import ./helpers { bare_then_dressed, played, shape, square }
import ./orders { Order }
import ./throw { Throw }

test "a blunter corner needs a harder blow" {
  expect Rock.marble.breaks(150, 90) and not Rock.marble.breaks(149, 90)
  expect Rock.marble.breaks(450, 150) and not Rock.marble.breaks(449, 150)
  expect Rock.marble.breaks(113, 60) and not Rock.marble.breaks(112, 60)
}

test "a harder blow breaks deeper, but never as far as the middle" {
  expect Rock.marble.break_depth(300, 90) < Rock.marble.break_depth(600, 90)
  expect Rock.sandstone.break_depth(10_000, 0) == 0.75
}

test "plain corners have their plain angles" {
  expect corner_angle(square(), each(0..4)) == 90
  expect corner_angle(shape([(0, 0), (900, 0), (0, 900)]), each(1, 2)) == 45
}

test "a crumb leaves a corner sharp, and a real chip blunts it" {
  nicked = shape([(-500, -500), (500, -500), (500, 495), (495, 500), (-500, 500)])
  chipped = shape([(-500, -500), (500, -500), (500, 300), (300, 500), (-500, 500)])
  expect corner_angle(nicked, 2) == 91
  expect corner_angle(chipped, 2) == 135
}

// The point that's this many millimeters round a loop from its first corner.
fn along(ring: [Vector], distance: F64) -> Vector {
  var covered = 0.0
  for at in 1..ring.size {
    length = (ring[at] - ring[at - 1]).length()
    share = (distance - covered) / length
    if share <= 1.0 { return ring[at - 1] * (1.0 - share) + ring[at] * share }
    covered += length
  }

  panic("the loop is too short")
}

// The claims tie a chip to `corner_angle`, so this works that out another way, by the law of
// cosines.
test "every corner of a carved stone has the angle that calipers would give" (
  order: Order,
  throw: Throw,
) {
  stone = played(order, bare_then_dressed([throw])).carving.stone()
  corners = stone.corners.map(corner => Vector(F64(corner.x), F64(corner.y)))
  hand = (F64(stone.doubled_area) / 2.0).sqrt() / 5.0
  for at, tip in corners {
    ring = corners[at..] + corners[..=at]
    (ahead, behind) = (along(ring, hand), along(ring.reversed(), hand))
    (a, b, c) = ((ahead - tip).length(), (behind - tip).length(), (ahead - behind).length())
    degrees = ((a * a + b * b - c * c) / (2.0 * a * b)).acos().to_degrees()
    expect F64(corner_angle(stone, at)).is_near(degrees, 0.501)
  }
}

expect not Rock.sandstone.breaks(45, 0)
