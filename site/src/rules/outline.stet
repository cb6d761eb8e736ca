// The outline of a stone. Its corners are whole millimeters, so that the rules about it are exact.
part outline_lemmas

pub type Millimeters = Int where -2000 <= it <= 2000

// A point in the stone's own frame. As on the screen, y points down.
pub data Point { x: Millimeters, y: Millimeters }

// Twice the area of the triangle, which is positive if its corners go clockwise on the screen.
pub fn turn(a: Point, b: Point, c: Point) -> Int {
  claim result == a.x * (b.y - c.y) + b.x * (c.y - a.y) + c.x * (a.y - b.y)

  (b.x - a.x) * (c.y - a.y) - (b.y - a.y) * (c.x - a.x)
}

// The neighbors of a position in a ring.
pub fn next(at: Int, size: Int) -> Int {
  claim if 0 <= at < size { result == (at + 1) % size }

  if at == size - 1 { 0 } else { at + 1 }
}

pub fn previous(at: Int, size: Int) -> Int {
  if at == 0 { size - 1 } else { at - 1 }
}

// This is positive on the stone's side of the edge that starts at corner `edge`, and 0 on its line.
fn side(corners: [Point], edge: Int, point: Point) -> Int {
  turn(corners[edge], corners[next(edge, corners.size)], point)
}

// Each edge has all the other corners strictly on its inner side. Such an outline is a single
// convex loop, which can't cross itself, touch itself or be flat.
spec fn is_one_piece(corners: [Point]) -> Bool {
  corners.size >= 3 and every edge in 0..corners.size { faces_the_rest(corners, edge) }
}

spec fn faces_the_rest(corners: [Point], edge: Int) -> Bool {
  every at in 0..corners.size {
    at == edge or at == next(edge, corners.size) or side(corners, edge, corners[at]) > 0
  }
}

pub type Outline { pub readonly corners: List<Point>, pub readonly doubled_area: Int }
  claim is_one_piece(@corners)
  claim @doubled_area == fan_area(@corners, @corners.size) and @doubled_area > 0

// The doubled area of the triangles between the first corner and each of the first few edges.
spec fn fan_area(corners: [Point], edges: Int) -> Int {
  range_list(0, edges).sum(edge => side(corners, edge, corners[0]))
}

pub fn Outline.of(corners: [Point]) -> Outline? {
  claim (result is not none) == is_one_piece(corners)
  claim if result is some(outline) { outline.corners == corners }

  if corners.size < 3 { return none }
  var doubled_area = 0
  for edge in 0..corners.size {
    invariant every done in 0..edge { faces_the_rest(corners, done) }
    invariant doubled_area == fan_area(corners, edge)
    invariant doubled_area >= 0 and (edge < 2 or doubled_area > 0)

    for at, corner in corners {
      is_end = at == edge or at == next(edge, corners.size)
      if not is_end and side(corners, edge, corner) <= 0 { return none }
    }

    doubled_area += side(corners, edge, corners[0])
  }

  Outline { corners, doubled_area }
}

// Whether there's stone at this point. The edges count as stone.
pub fn Outline.covers(self, point: Point) -> Bool {
  claim result == every edge in 0..@corners.size { side(@corners, edge, point) >= 0 }

  for edge in 0..@corners.size {
    if side(@corners, edge, point) < 0 { return false }
  }

  true
}

// Whether this could be what's left of `whole` after a chip. It's enough to look at the corners.
pub fn Outline.is_cut_from(self, whole: Outline) -> Bool {
  @doubled_area < whole.doubled_area and @corners.all(corner => whole.covers(corner))
}

// A cut never puts stone where there was none.
pub proof fn a_cut_adds_no_stone(part: Outline, whole: Outline, point: Point) {
  require part.is_cut_from(whole) and part.covers(point)
  claim whole.covers(point)

  prove every edge in 0..whole.corners.size { side(whole.corners, edge, point) >= 0 } by {
    stays_behind(part, whole.corners[edge], whole.corners[next(edge, whole.corners.size)], point)
  }
}

// A cut leaves a corner as it is, or else takes it. It never leaves it in the middle of a face.
pub proof fn a_corner_is_kept_or_lost(part: Outline, whole: Outline, corner: Point) {
  require part.is_cut_from(whole) and whole.corners.has(corner) and part.covers(corner)
  claim part.corners.has(corner)

  // The corner is the one point of the whole that sticks out furthest past its neighbors.
  at = whole.corners.find(corner) else return
  before = whole.corners[previous(at, whole.corners.size)]
  after = whole.corners[next(at, whole.corners.size)]
  stays_behind(part, before, after, corner)
  furthest = part.corners[nearest(part.corners, before, after, part.corners.size)]
  prove side(whole.corners, at, furthest) >= 0
  prove side(whole.corners, previous(at, whole.corners.size), furthest) >= 0
  is_the_tip(before, corner, after, furthest)
}

// A triangle of this doubled area, which weighs 8 kg, may be too thin for any cut on the grid.
pub const crumb = 16_000

// The stone without this corner, by a cut that rounding can't spoil. It runs between the corner's
// neighbors. A triangle has no corner to spare, so there the corner moves to the middle.
pub fn Outline.without_corner(self, at: Int) -> Outline? {
  require 0 <= at < @corners.size
  claim (result is not none) == (@corners.size > 3 or @doubled_area > crumb)
  claim if result is some(left) { left.is_cut_from(self) and not left.covers(@corners[at]) }

  if @corners.size > 3 {
    rest = @corners[..at] + @corners[at + 1..]
    proof the_rest_is_one_piece(@corners, at, rest)
    left = try Outline.of(rest)
    proof the_rest_is_a_cut(self, at, left)
    return left
  }

  if @doubled_area <= crumb { return none }
  (tip, after, before) = (@corners[at], @corners[next(at, 3)], @corners[previous(at, 3)])
  middle = Point { x: (tip.x + after.x + before.x) / 3, y: (tip.y + after.y + before.y) / 3 }
  proof a_triangle_has_its_area(self, at)
  proof the_middle_is_inside(tip, after, before, middle)
  left = try Outline.of([middle, after, before])
  proof the_third_is_a_cut(self, at, middle, left)
  left
}
