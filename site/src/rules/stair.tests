test "the eighth step is a landing" {
  expect nose(7).x.is_near(6.3, 1e-9) and nose(8).x.is_near(8.1, 1e-9)
  expect nose(8).y.is_near(8.0 * 0.3 + 8.1 * 0.12, 1e-9)
}

test "each floor runs up to its nose" {
  floor = each(loft..yard)
  expect floor_at(nose(floor).x - 0.01) == floor
  expect floor_at(nose(floor).x + 0.01) == floor + 1
}

expect floor_at(-99.0) == loft and floor_at(99.0) == yard
