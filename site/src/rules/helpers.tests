import ./orders { Order }
import ./outline { Millimeters, Outline, Point }
import ./replay { Replay }
import ./throw { Speed, Spin, Throw, Tilt }
import ./vector { Vector }

pub fn points(pairs: [(Millimeters, Millimeters)]) -> List<Point> {
  pairs.map(((x, y)) => Point { x, y })
}

pub fn shape(pairs: [(Millimeters, Millimeters)]) -> Outline {
  Outline.of(points(pairs)) else panic("the test's shape isn't one piece")
}

// A square meter, around the origin.
pub fn square() -> Outline { shape([(-500, -500), (500, -500), (500, 500), (-500, 500)]) }

// The outline that's nearest to a polygon in meters.
pub fn rounded(corners: [Vector]) -> Outline {
  shape(corners.map(corner => (millimeters(corner.x), millimeters(corner.y))))
}

fn millimeters(meters: F64) -> Millimeters { (meters * 1000.0).round().to_int_clamped(-2000, 2000) }

pub fn toss(tilt: Tilt, speed: Speed, spin: Spin) -> Throw { Throw { tilt, speed, spin } }

// The steps from `first` to `last`.
pub fn steps(first: Int, last: Int) -> List<Int> {
  List.filled_by(last - first + 1, at => first + at)
}

pub fn dressed(take throw: Throw, straw: [Int] = [], iron: [Int] = []) -> Throw {
  for step in straw { throw.dressing.covers[step - 1] = :straw }
  for step in iron { throw.dressing.covers[step - 1] = :iron }
  throw
}

// Generated throws are tried on bare steps, and then with as much of their dressing as a block has
// the stock for.
pub fn bare_then_dressed(throws: [Throw]) -> List<Throw> {
  var game: List<Throw> = throws
  var (bales, plates) = each((0, 0), (48, 6))
  for edit throw in game {
    for edit cover in throw.dressing.covers {
      if cover == :straw { bales -= 1 }
      if cover == :iron { plates -= 1 }
      if (cover == :straw and bales < 0) or (cover == :iron and plates < 0) { cover = :bare }
    }
  }

  game
}

// A customer's block, after these throws.
pub fn played(order: Order, throws: [Throw]) -> Replay {
  var history = Replay(order.rock, order.block())
  for throw in throws { history.tip(throw) }
  if history.throws() != throws { panic("a throw was refused") }
  history
}
