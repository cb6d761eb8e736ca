// The outline of a stone. Its corners are whole millimeters, so that the rules about it are exact.

pub type Millimeters = Int where -2000 <= it <= 2000

// A point in the stone's own frame. As on the screen, y points down.
pub data Point { x: Millimeters, y: Millimeters }

// Twice the area of the triangle, which is positive if its corners go clockwise on the screen.
pub fn turn(a: Point, b: Point, c: Point) -> Int {
  (b.x - a.x) * (c.y - a.y) - (b.y - a.y) * (c.x - a.x)
}

// The neighbors of a position in a ring.
pub fn next(at: Int, size: Int) -> Int {
  if at == size - 1 { 0 } else { at + 1 }
}

pub fn previous(at: Int, size: Int) -> Int {
  if at == 0 { size - 1 } else { at - 1 }
}

// This is positive on the stone's side of the edge that starts at corner `edge`, and 0 on its line.
fn side(corners: [Point], edge: Int, point: Point) -> Int {
  turn(corners[edge], corners[next(edge, corners.size)], point)
}

// Each edge has all the other corners strictly on its inner side. Such an outline is a single
// convex loop, which can't cross itself, touch itself or be flat.
spec fn is_one_piece(corners: [Point]) -> Bool {
  corners.size >= 3 and every edge in 0..corners.size { faces_the_rest(corners, edge) }
}

spec fn faces_the_rest(corners: [Point], edge: Int) -> Bool {
  every at in 0..corners.size {
    at == edge or at == next(edge, corners.size) or side(corners, edge, corners[at]) > 0
  }
}

pub type Outline { pub readonly corners: List<Point>, pub readonly doubled_area: Int }
  claim is_one_piece(@corners)
  claim @doubled_area == fan_area(@corners, @corners.size) and @doubled_area > 0

// The doubled area of the triangles between the first corner and each of the first few edges.
spec fn fan_area(corners: [Point], edges: Int) -> Int {
  range_list(0, edges).sum(edge => side(corners, edge, corners[0]))
}

pub fn Outline.of(corners: [Point]) -> Outline? {
  claim (result is not none) == is_one_piece(corners)
  claim if result is some(outline) { outline.corners == corners }

  if corners.size < 3 { return none }
  var doubled_area = 0
  for edge in 0..corners.size {
    invariant every done in 0..edge { faces_the_rest(corners, done) }
    invariant doubled_area == fan_area(corners, edge)
    invariant doubled_area >= 0 and (edge < 2 or doubled_area > 0)

    for at, corner in corners {
      is_end = at == edge or at == next(edge, corners.size)
      if not is_end and side(corners, edge, corner) <= 0 { return none }
    }

    doubled_area += side(corners, edge, corners[0])
  }

  Outline { corners, doubled_area }
}

// Whether there's stone at this point. The edges count as stone.
pub fn Outline.covers(self, point: Point) -> Bool {
  claim result == every edge in 0..@corners.size { side(@corners, edge, point) >= 0 }

  for edge in 0..@corners.size {
    if side(@corners, edge, point) < 0 { return false }
  }

  true
}

// Whether this could be what's left of `whole` after a chip. It's enough to look at the corners.
pub fn Outline.is_cut_from(self, whole: Outline) -> Bool {
  @doubled_area < whole.doubled_area and @corners.all(corner => whole.covers(corner))
}

// A cut never puts stone where there was none.
pub proof fn a_cut_adds_no_stone(part: Outline, whole: Outline, point: Point) {
  require part.is_cut_from(whole) and part.covers(point)
  claim whole.covers(point)

  prove every edge in 0..whole.corners.size { side(whole.corners, edge, point) >= 0 } by {
    stays_behind(part, whole.corners[edge], whole.corners[next(edge, whole.corners.size)], point)
  }
}

// If no corner crosses the line from a to b, then no point of the stone does. That's because the
// point lies between the two edges of the corner that's nearest the line, and both lead away.
proof fn stays_behind(stone: Outline, a: Point, b: Point, point: Point) {
  require stone.covers(point)
  require every corner in stone.corners { turn(a, b, corner) >= 0 }
  claim turn(a, b, point) >= 0

  corners = stone.corners
  at = nearest(corners, a, b, corners.size)
  before = previous(at, corners.size)
  after = next(at, corners.size)
  prove side(corners, before, corners[after]) > 0
  leads_away(a, b, corners[before], corners[at], corners[after], point)
}

// Which of the first few corners is nearest the line from a to b.
spec fn nearest(corners: [Point], a: Point, b: Point, count: Int) -> Int {
  require 1 <= count <= corners.size
  claim 0 <= result < count
  claim every at in 0..count { turn(a, b, corners[result]) <= turn(a, b, corners[at]) }

  if count == 1 { return 0 }
  best = nearest(corners, a, b, count - 1)
  if turn(a, b, corners[best]) <= turn(a, b, corners[count - 1]) { best } else { count - 1 }
}

proof fn leads_away(a: Point, b: Point, before: Point, corner: Point, after: Point, point: Point) {
  require turn(before, corner, after) > 0
  require turn(before, corner, point) >= 0 and turn(corner, after, point) >= 0
  require turn(a, b, before) >= turn(a, b, corner) and turn(a, b, after) >= turn(a, b, corner)
  claim turn(a, b, point) >= turn(a, b, corner)

  // The way from the corner to the point is a mix of the two edges, and neither weight is negative.
  prove turn(before, corner, after) * (turn(a, b, point) - turn(a, b, corner))
    == turn(before, corner, point) * (turn(a, b, after) - turn(a, b, corner))
      + turn(corner, after, point) * (turn(a, b, before) - turn(a, b, corner))
}
