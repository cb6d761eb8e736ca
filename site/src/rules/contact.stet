// Where a stone touches the stair.
import ./outline { next }
import ./stair { Floor }
import ./vector { Vector }

// A step's nose counts as hitting a corner if it lands this near to one.
const corner_reach = 0.09

// A tip may slip past a nose or the foot of a riser, if it overlaps the step by less than this.
const graze = 0.02

// `normal` is the way that the stair pushes. There's no `corner` if a nose meets a flat face.
pub data Contact { point: Vector, normal: Vector, depth: F64, floor: Floor, corner: Int? }

pub fn all(corners: [Vector]) -> List<Contact> {
  var found = List<Contact>()
  var first: Floor = stair.yard, last: Floor = stair.loft
  for at, corner in corners {
    floor = stair.floor_at(corner.x)
    first = min(first, floor)
    last = max(last, floor)
    if corner_in_floor(corner, at, floor) is some(contact) { found.push(contact) }
  }

  // A nose that's ahead of the whole stone only matters if a corner is in a riser, or has sunk.
  is_sunk = found.any(touch => touch.depth >= graze or touch.normal.y == 0.0)
  for floor in first..(if is_sunk and last != stair.yard { last + 1 } else { last }) {
    touch = nose_in_stone(corners, floor) else nose_past_tip(corners, floor) else continue
    found.push(touch)
  }

  found
}

fn corner_in_floor(point: Vector, corner: Int, floor: Floor) -> Contact? {
  below = point.y - stair.level_at(point.x)
  behind = stair.nose(floor).x - point.x
  if below <= 0.0 { return none }
  if floor != stair.yard and behind < below {
    // A corner that slides down a riser is stopped by the floor at its foot.
    if below - stair.rise >= graze {
      (under, depth) = (floor + 1, below - stair.rise)
      return Contact { point, normal: stair.upward(under), depth, floor: under, corner }
    }

    return Contact { point, normal: Vector(1.0, 0.0), depth: behind, floor, corner }
  }

  Contact { point, normal: stair.upward(floor), depth: below, floor, corner }
}

// A nose pushes on the edge that it's nearest to.
fn nose_in_stone(corners: [Vector], floor: Floor) -> Contact? {
  point = stair.nose(floor)
  var depth = F64.infinity(), normal = Vector {}
  for at, from in corners {
    inward = inward_from(corners, at)
    behind = (point - from).dot(inward)
    if behind <= 0.0 { return none }
    if behind < depth { (depth, normal) = (behind, inward) }
  }

  // A nose can only push up or forward. Otherwise it would hook a thin tip that had sunk past it.
  if normal.x - normal.y < 0.9 { return none }
  Contact { point, normal, depth, floor, corner: corner_near(corners, point) }
}

// Once a tip has sunk past a nose, the nearest edge is on its far side. So the nose pushes on an
// edge that faces the step, unless the tread or the riser has a shorter way to push the stone out.
fn nose_past_tip(corners: [Vector], floor: Floor) -> Contact? {
  point = stair.nose(floor)
  (upward, forward) = (stair.upward(floor), Vector(1.0, 0.0))
  var depth = F64.infinity(), normal = Vector {}
  for at, from in corners {
    edge = corners[next(at, corners.size)] - from
    faces_step = edge.x < 0.0 and edge.dot(upward) > 0.0
    if not faces_step { continue }
    inward = inward_from(corners, at)
    behind = (point - from).dot(inward)
    if behind < graze { return none }
    if behind < depth { (depth, normal) = (behind, inward) }
  }

  for way_out in [upward, forward] {
    if corners.all(corner => (point - corner).dot(way_out) <= depth) { return none }
  }

  Contact { point, normal, depth, floor, corner: corner_near(corners, point) }
}

// The way into the stone from the edge that starts at this corner.
fn inward_from(corners: [Vector], at: Int) -> Vector {
  (corners[next(at, corners.size)] - corners[at]).unit().quarter_turn()
}

fn corner_near(corners: [Vector], point: Vector) -> Int? {
  var nearest: Int? = none, least = corner_reach
  for at, corner in corners {
    distance = (point - corner).length()
    if distance < least { (nearest, least) = (at, distance) }
  }

  nearest
}
