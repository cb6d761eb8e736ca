import ./helpers { points, shape, square }

expect square().doubled_area == 2_000_000
expect shape([(0, 0), (30, 0), (0, 40)]).doubled_area == 1200

test "anything but a single loop with some stone in it is refused" {
  line = points([(0, 0), (5, 5), (9, 9)])
  bow_tie = points([(0, 0), (9, 0), (0, 9), (9, 9)])
  twice_round = points([(0, 0), (9, 0), (0, 9), (0, 0), (9, 0), (0, 9)])
  star = points([(0, -10), (6, 8), (-10, -3), (10, -3), (-6, 8)])
  expect Outline.of(each(points([]), line, bow_tie, twice_round, star)) is none
}

test "the edge is stone, and a millimeter beyond it isn't" {
  expect square().covers(Point { x: 500, y: 0 })
  expect not square().covers(Point { x: 501, y: 0 })
}

test "what's left after a chip is smaller, and sticks out nowhere" {
  expect shape([(-500, -500), (500, -500), (500, 500)]).is_cut_from(square())
  expect not square().is_cut_from(square())
  expect not shape([(0, 0), (501, 0), (0, 9)]).is_cut_from(square())
}

test "a corner can always be taken off, unless the stone is a crumb with only three" {
  expect square().without_corner(0) == shape([(500, -500), (500, 500), (-500, 500)])
  expect shape([(0, 0), (900, 0), (0, 600)]).without_corner(0)
    == shape([(300, 200), (900, 0), (0, 600)])
  expect shape([(0, 0), (1500, 0), (700, 1)]).without_corner(2) is none
}
