// Where a stone touches the stair.
import ./outline { next }
import ./stair { Floor }
import ./vector { Vector }

// A step's nose counts as hitting a corner if it lands this near to one.
const corner_reach = 0.09

// `normal` is the way that the stair pushes. There's no `corner` if a nose meets a flat face.
pub data Contact { point: Vector, normal: Vector, depth: F64, floor: Floor, corner: Int? }

pub fn all(corners: [Vector]) -> List<Contact> {
  var found = List<Contact>()
  var first: Floor = stair.yard, last: Floor = stair.loft
  for at, corner in corners {
    floor = stair.floor_at(corner.x)
    first = min(first, floor)
    last = max(last, floor)
    if corner_in_floor(corner, at, floor) is some(contact) { found.push(contact) }
  }

  for floor in first..last {
    if nose_in_stone(corners, floor) is some(contact) { found.push(contact) }
  }

  found
}

fn corner_in_floor(point: Vector, corner: Int, floor: Floor) -> Contact? {
  below = point.y - stair.level_at(point.x)
  behind = stair.nose(floor).x - point.x
  if below <= 0.0 { return none }
  if floor != stair.yard and behind < below {
    return Contact { point, normal: Vector(1.0, 0.0), depth: behind, floor, corner }
  }

  Contact { point, normal: stair.upward(floor), depth: below, floor, corner }
}

// A nose pushes on the edge that it's nearest to.
fn nose_in_stone(corners: [Vector], floor: Floor) -> Contact? {
  point = stair.nose(floor)
  var depth = F64.infinity(), normal = Vector {}
  var corner: Int? = none, corner_distance = corner_reach
  for at, from in corners {
    inward = (corners[next(at, corners.size)] - from).unit().quarter_turn()
    offset = point - from
    if offset.dot(inward) <= 0.0 { return none }
    if offset.dot(inward) < depth { (depth, normal) = (offset.dot(inward), inward) }
    if offset.length() < corner_distance { (corner, corner_distance) = (at, offset.length()) }
  }

  // A nose can only push up or forward. Otherwise it would hook a thin tip that had sunk past it.
  if normal.x - normal.y < 0.9 { return none }
  Contact { point, normal, depth, floor, corner }
}
