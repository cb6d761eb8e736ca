// Breaking a corner off an outline. The geometry here only proposes what's left, and the exact
// checks in outline.stet decide whether to accept it.
import ./outline { Outline, Point, turn }
import ./polygon
import ./vector { Vector }

// What's left when all that's beyond `limit` in the direction `outward` breaks away. It's none if
// the break would take nothing, or everything.
pub fn cut(stone: Outline, outward: Vector, limit: F64) -> Outline? {
  claim if result is some(left) { left.is_cut_from(stone) }

  exact = polygon.clip(polygon.of(stone), outward, limit)
  left = try Outline.of(hull(exact.filter_map(corner => snap_inside(stone, corner))))
  if left.is_cut_from(stone) { left } else { none }
}

// The nearest whole millimeter that's in the stone. Plain rounding could add a sliver to it.
fn snap_inside(stone: Outline, corner: Vector) -> Point? {
  var nearby = List<Point>()
  for across in -2..=2 {
    for down in -2..=2 {
      x = (corner.x * 1000.0 + F64(across)).round().to_int_clamped(-2000, 2000)
      y = (corner.y * 1000.0 + F64(down)).round().to_int_clamped(-2000, 2000)
      nearby.push(Point { x, y })
    }
  }

  nearby.sort_by(point => (polygon.in_meters(point) - corner).length())
  nearby.first_where(point => stone.covers(point))
}

// The convex hull, by Andrew's method. It smooths out any dent that snapping has made.
fn hull(points: [Point]) -> List<Point> {
  from_left = points.sorted_by(point => (point.x, point.y))
  half_hull(from_left) + half_hull(from_left.reversed())
}

fn half_hull(points: [Point]) -> List<Point> {
  var chain = List<Point>()
  for point in points {
    while chain.size >= 2 and turn(chain[chain.size - 2], chain[chain.size - 1], point) <= 0 {
      _ = chain.pop()
    }

    chain.push(point)
  }

  // The other half starts with the last point.
  _ = chain.pop()
  chain
}
