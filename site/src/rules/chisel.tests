import ./helpers { points, square }

test "a corner comes off a square" {
  left = cut(square(), Vector(1.0, 1.0), 0.8) else panic("the cut was refused")
  expect left.corners == points([(-500, -500), (500, -500), (500, 300), (300, 500), (-500, 500)])
  expect square().doubled_area - left.doubled_area == 200 * 200
}

test "a cut that misses the stone, or takes all of it, is no cut" {
  expect cut(square(), Vector(1.0, 0.0), each(0.5, 0.7, -0.5, -0.7)) is none
}

test "the checks accept every honest cut, and rounding loses next to nothing" (angles: [u8; 12]) {
  var stone = square()
  for angle in angles {
    outward = Vector.toward(F64(angle))
    corners = polygon.of(stone)
    limit = (corners.map(corner => corner.dot(outward)).max() else panic("no corners")) - 0.03
    stone = cut(stone, outward, limit) else panic("the cut was refused")
    exact_area = polygon.area(polygon.clip(corners, outward, limit))
    expect polygon.area(polygon.of(stone)).is_near(exact_area, 0.002)
  }
}
