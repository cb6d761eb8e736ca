import ./helpers { bare_then_dressed, played, played_with, square, toss }
import ./likeness
import ./orders { Order, whole_kilos }
import ./polygon
import ./replay { Descent, Replay }
import ./rock { Rock }
import ./survey { is_sunk, nose_of, yard_level }
import ./throw { Throw }

// The stone gets to the bedding within 40 seconds, and ends beyond the foot of the stair.
pub fn expect_to_reach_yard(replay: Replay, trip: Descent) {
  expect replay.frames[trip.start..trip.end].any(frame => frame.pose.middle.x >= stair.bedding_edge)
  expect replay.frames[trip.end].pose.middle.x > stair.foot
  expect replay.frames[trip.start..=trip.end].size < 40 * 240
}

test "a square of any rock reaches the yard" (rock: Rock, throw: Throw) {
  replay = played_with(rock, square(), bare_then_dressed([throw; 3]))
  for trip in replay.descents { expect_to_reach_yard(replay, trip) }
}

fn corners_at(replay: Replay, tick: Int) -> List<Vector> {
  stone = replay.carving.stone_after(replay.chips_by(tick))
  replay.frames[tick].pose.place(polygon.of(stone))
}

// How far the stone's lowest point is above the yard.
fn height_at(replay: Replay, tick: Int) -> F64 {
  corners_at(replay, tick).map(corner => yard_level - corner.y).min() else panic("no corners")
}

test "a stone that's slow at the top of a bounce comes down, with the chips that it had" {
  games: List<(Order, List<Throw>, Int, Int, Int)> = [
    (:duchess, [toss(103, 56, -30), toss(-18, 13, 9), toss(-130, 58, 106)], 12, 915, 70),
    (:miller, [toss(164, 55, 87)], 4, 1119, 31),
    (:giant, [toss(-60, 59, 38)], 1, 870, 38),
  ]
  (order, throws, chips, kilos, percent) = games[each(0..games.size)]
  replay = played(order, throws)
  stone = replay.carving.stone()
  expect replay.carving.chips.size == chips and whole_kilos(stone) == kilos
  expect likeness.fit(stone, order.shape).likeness == percent
  expect height_at(replay, replay.last_tick()).is_near(0.0, 0.02)
}

// How far the stone's middle is out beyond all that holds it up, which is the yard, and perhaps the
// last step if it has rocked back against that.
fn overhang_at(replay: Replay, tick: Int) -> F64 {
  corners = corners_at(replay, tick)
  feet = corners.filter(corner => corner.y > yard_level - 0.02).map(corner => corner.x)
  is_leaning = is_sunk(corners, -0.02)
  back = if is_leaning { nose_of(24).x } else { feet.min() else F64.infinity() }
  front = feet.max() else -F64.infinity()
  middle = polygon.center(corners).x
  max(back - middle, middle - front)
}

test "every descent ends with the stone at rest on the yard" (order: Order, throws: [Throw; 3]) {
  set_time_limit(2m)
  replay = played(order, bare_then_dressed(throws))
  for trip in replay.descents {
    expect_to_reach_yard(replay, trip)
    expect height_at(replay, trip.end).is_near(0.0, 0.02)
    expect overhang_at(replay, trip.end) <= 0.03

    // No corner is going faster than half a meter a second.
    before = corners_at(replay, trip.end - 1)
    for at, corner in corners_at(replay, trip.end) {
      expect (corner - before[at]).length() * 240.0 < 0.5
    }
  }
}

test "a stone that rocks back against the last step rests there, and the descent doesn't drag on" {
  replay = played(:carter, [toss(-133, 10, 21)])
  end = replay.last_tick()
  expect is_sunk(corners_at(replay, end), -0.02) and not is_sunk(corners_at(replay, end), 0.02)
  expect height_at(replay, end).is_near(0.0, 0.02) and end < 20 * 240
}
