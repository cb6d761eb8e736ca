// The geometry behind the claims in outline.stet.
part of outline

// No point of the stone is further over the line from a to b than all of its corners. That's
// because the point lies between the two edges of the corner that's nearest the line, and both lead
// away.
proof fn stays_behind(stone: Outline, a: Point, b: Point, point: Point) {
  require stone.covers(point)
  claim turn(a, b, point)
    >= turn(a, b, stone.corners[nearest(stone.corners, a, b, stone.corners.size)])

  corners = stone.corners
  at = nearest(corners, a, b, corners.size)
  before = previous(at, corners.size)
  after = next(at, corners.size)
  prove side(corners, before, corners[after]) > 0
  leads_away(a, b, corners[before], corners[at], corners[after], point)
}

// Which of the first few corners is nearest the line from a to b.
spec fn nearest(corners: [Point], a: Point, b: Point, count: Int) -> Int {
  require 1 <= count <= corners.size
  claim 0 <= result < count
  claim every at in 0..count { turn(a, b, corners[result]) <= turn(a, b, corners[at]) }

  if count == 1 { return 0 }
  best = nearest(corners, a, b, count - 1)
  if turn(a, b, corners[best]) <= turn(a, b, corners[count - 1]) { best } else { count - 1 }
}

proof fn leads_away(a: Point, b: Point, before: Point, corner: Point, after: Point, point: Point) {
  require turn(before, corner, after) > 0
  require turn(before, corner, point) >= 0 and turn(corner, after, point) >= 0
  require turn(a, b, before) >= turn(a, b, corner) and turn(a, b, after) >= turn(a, b, corner)
  claim turn(a, b, point) >= turn(a, b, corner)

  // The way from the corner to the point is a mix of the two edges, and neither weight is negative.
  prove turn(before, corner, after) * (turn(a, b, point) - turn(a, b, corner))
    == turn(before, corner, point) * (turn(a, b, after) - turn(a, b, corner))
      + turn(corner, after, point) * (turn(a, b, before) - turn(a, b, corner))
}

// No other point between a corner's two edges sticks out as far as the corner does.
proof fn is_the_tip(before: Point, tip: Point, after: Point, point: Point) {
  require turn(before, tip, after) > 0
  require turn(before, tip, point) >= 0 and turn(tip, after, point) >= 0
  require turn(before, after, point) <= turn(before, after, tip)
  claim point == tip

  prove turn(before, tip, point) == 0 and turn(tip, after, point) == 0
}

// Rounding moves a triangle's middle by under a millimeter each way, which leaves it well inside.
proof fn the_middle_is_inside(a: Point, b: Point, c: Point, middle: Point) {
  require (a.x + b.x + c.x - 3 * middle.x).abs() <= 2
    and (a.y + b.y + c.y - 3 * middle.y).abs() <= 2
  claim if turn(a, b, c) > crumb {
    turn(a, b, middle) > 0 and turn(b, c, middle) > 0 and turn(c, a, middle) > 0
  }

  is_a_third(a, b, c, middle)
  is_a_third(b, c, a, middle)
  is_a_third(c, a, b, middle)
}

// The true middle makes a third of the triangle with each edge, and no edge spans over 4 m each
// way.
proof fn is_a_third(a: Point, b: Point, c: Point, middle: Point) {
  require (a.x + b.x + c.x - 3 * middle.x).abs() <= 2
    and (a.y + b.y + c.y - 3 * middle.y).abs() <= 2
  claim 3 * turn(a, b, middle) >= turn(a, b, c) - crumb

  prove 3 * turn(a, b, middle)
    == turn(a, b, c)
      - (b.x - a.x) * (a.y + b.y + c.y - 3 * middle.y)
      + (b.y - a.y) * (a.x + b.x + c.x - 3 * middle.x)
}

proof fn a_triangle_has_its_area(stone: Outline, at: Int) {
  require stone.corners.size == 3 and 0 <= at < 3
  claim stone.doubled_area
    == turn(stone.corners[at], stone.corners[next(at, 3)], stone.corners[previous(at, 3)])

  a_fan_is_a_shoelace(stone.corners, 3)
}

// The middle splits a triangle in three, and the part that's across from the corner is kept.
proof fn the_third_is_a_cut(whole: Outline, at: Int, middle: Point, left: Outline) {
  require whole.corners.size == 3 and 0 <= at < 3
  require every edge in 0..3 { side(whole.corners, edge, middle) > 0 }
  require left.corners == [middle, whole.corners[next(at, 3)], whole.corners[previous(at, 3)]]
  claim left.is_cut_from(whole) and not left.covers(whole.corners[at])

  a_triangle_has_its_area(whole, at)
  a_triangle_has_its_area(left, 0)
  prove whole.doubled_area
    == side(whole.corners, previous(at, 3), middle)
      + side(whole.corners, at, middle)
      + left.doubled_area
}

proof fn the_rest_is_a_cut(whole: Outline, gone: Int, left: Outline) {
  require 0 <= gone < whole.corners.size
  require left.corners == whole.corners[..gone] + whole.corners[gone + 1..]
  claim left.is_cut_from(whole) and not left.covers(whole.corners[gone])

  the_rest_is_smaller(whole.corners, gone, left.corners)
  prove side(left.corners, previous(gone, left.corners.size), whole.corners[gone]) < 0
}

// When a corner is left out, every edge but the new one is an edge that the stone had before.
proof fn the_rest_is_one_piece(corners: [Point], gone: Int, rest: [Point]) {
  require is_one_piece(corners) and corners.size > 3 and 0 <= gone < corners.size
  require rest == corners[..gone] + corners[gone + 1..]
  claim is_one_piece(rest)

  prove every edge in 0..rest.size { faces_the_rest(rest, edge) } by {
    prove every at in 0..rest.size {
      if at != edge and at != next(edge, rest.size) { side(rest, edge, rest[at]) > 0 }
    } by {
      if edge == previous(gone, rest.size) {
        is_behind_the_cut(corners, gone, if at < gone { at } else { at + 1 })
      } else {
        is_inside(
          corners,
          if edge < gone { edge } else { edge + 1 },
          if at < gone { at } else { at + 1 },
        )
      }
    }
  }
}

proof fn is_inside(corners: [Point], edge: Int, at: Int) {
  require is_one_piece(corners) and 0 <= edge < corners.size and 0 <= at < corners.size
  claim if at == edge or at == next(edge, corners.size) {
    side(corners, edge, corners[at]) == 0
  } else {
    side(corners, edge, corners[at]) > 0
  }
}

// Otherwise this corner would be in the triangle that's cut off, and its own edge couldn't have all
// three of that triangle's corners behind it.
proof fn is_behind_the_cut(corners: [Point], gone: Int, at: Int) {
  require is_one_piece(corners) and 0 <= gone < corners.size and 0 <= at < corners.size
  require at != gone and at != previous(gone, corners.size) and at != next(gone, corners.size)
  claim turn(corners[previous(gone, corners.size)], corners[next(gone, corners.size)], corners[at])
    > 0

  (before, after) = (previous(gone, corners.size), next(gone, corners.size))
  is_inside(corners, before, at)
  is_outside_triangle(
    corners[before],
    corners[gone],
    corners[after],
    corners[at],
    corners[next(at, corners.size)],
  )
}

proof fn is_outside_triangle(a: Point, b: Point, c: Point, from: Point, to: Point) {
  require turn(a, b, from) > 0 and turn(b, c, from) > 0
  require turn(from, to, a) >= 0 and turn(from, to, b) > 0 and turn(from, to, c) > 0
  claim turn(a, c, from) > 0

  prove turn(a, c, from) * turn(from, to, b)
    == turn(b, c, from) * turn(from, to, a) + turn(a, b, from) * turn(from, to, c)
}

// The shoelace formula, for the first few edges.
spec fn shoelace(corners: [Point], edges: Int) -> Int {
  require 0 <= edges <= corners.size

  if edges == 0 { return 0 }
  shoelace(corners, edges - 1) + cross(corners[edges - 1], corners[next(edges - 1, corners.size)])
}

spec fn cross(a: Point, b: Point) -> Int { a.x * b.y - a.y * b.x }

// So the area doesn't depend on which corner comes first, and that one can be left out too.
proof fn a_fan_is_a_shoelace(corners: [Point], edges: Int) {
  require 0 <= edges <= corners.size and corners.size > 0
  claim fan_area(corners, edges)
    == shoelace(corners, edges)
      + cross(corners[if edges == corners.size { 0 } else { edges }], corners[0])

  if edges > 0 { a_fan_is_a_shoelace(corners, edges - 1) }
}

proof fn the_rest_is_smaller(corners: [Point], gone: Int, rest: [Point]) {
  require is_one_piece(corners) and corners.size > 3 and 0 <= gone < corners.size
  require rest == corners[..gone] + corners[gone + 1..]
  claim fan_area(rest, rest.size) < fan_area(corners, corners.size)

  a_fan_is_a_shoelace(corners, corners.size)
  a_fan_is_a_shoelace(rest, rest.size)
  laces_match(corners, gone, rest, rest.size - 1)
  is_inside(corners, previous(gone, corners.size), next(gone, corners.size))
}

// The two outlines share all their edges but those at the corner that's gone.
proof fn laces_match(corners: [Point], gone: Int, rest: [Point], edges: Int) {
  require 0 <= gone < corners.size and 0 <= edges < rest.size
  require rest == corners[..gone] + corners[gone + 1..]
  claim if edges < gone { shoelace(rest, edges) == shoelace(corners, edges) }
  claim if gone == 0 {
    shoelace(rest, edges) == shoelace(corners, edges + 1) - cross(corners[0], corners[1])
  }

  claim if 0 < gone <= edges {
    shoelace(rest, edges)
      == shoelace(corners, edges + 1) - turn(corners[gone - 1], corners[gone], corners[gone + 1])
  }

  if edges > 0 { laces_match(corners, gone, rest, edges - 1) }
}
