test "the tenth step is a landing" {
  expect nose(9).x.is_near(8.1, 1e-9) and nose(10).x.is_near(10.5, 1e-9)
  expect nose(10).y.is_near(4.2, 1e-9)
}

test "each floor runs up to its nose" {
  floor = each(loft..yard)
  expect floor_at(nose(floor).x - 0.01) == floor
  expect floor_at(nose(floor).x + 0.01) == floor + 1
}

expect floor_at(-99.0) == loft and floor_at(99.0) == yard
