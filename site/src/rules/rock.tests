import ./helpers { shape, square }

test "a blunter corner needs a harder blow" {
  expect Rock.marble.breaks(150, 90) and not Rock.marble.breaks(149, 90)
  expect Rock.marble.breaks(450, 150) and not Rock.marble.breaks(449, 150)
  expect Rock.marble.breaks(113, 60) and not Rock.marble.breaks(112, 60)
}

test "a harder blow breaks deeper, but never as far as the middle" {
  expect Rock.marble.break_depth(300, 90) < Rock.marble.break_depth(600, 90)
  expect Rock.sandstone.break_depth(10_000, 0) == 0.75
}

test "plain corners have their plain angles" {
  expect corner_angle(square(), each(0..4)) == 90
  expect corner_angle(shape([(0, 0), (900, 0), (0, 900)]), each(1, 2)) == 45
}

test "a crumb leaves a corner sharp, and a real chip blunts it" {
  nicked = shape([(-500, -500), (500, -500), (500, 495), (495, 500), (-500, 500)])
  chipped = shape([(-500, -500), (500, -500), (500, 300), (300, 500), (-500, 500)])
  expect corner_angle(nicked, 2) == 91
  expect corner_angle(chipped, 2) == 135
}

expect not Rock.sandstone.breaks(45, 0)
