import ./orders { Order }
import ./outline { Millimeters, Outline, Point }
import ./replay { Replay }
import ./rock { Rock }
import ./throw { Speed, Spin, Throw, Tilt }
import ./vector { Vector }

pub fn points(pairs: [(Millimeters, Millimeters)]) -> List<Point> {
  pairs.map(((x, y)) => Point { x, y })
}

pub fn shape(pairs: [(Millimeters, Millimeters)]) -> Outline {
  Outline.of(points(pairs)) else panic("the test's shape isn't one piece")
}

// A square meter, around the origin.
pub fn square() -> Outline { shape([(-500, -500), (500, -500), (500, 500), (-500, 500)]) }

// The outline that's nearest to a polygon in meters.
pub fn rounded(corners: [Vector]) -> Outline {
  shape(corners.map(corner => (millimeters(corner.x), millimeters(corner.y))))
}

fn millimeters(meters: F64) -> Millimeters { (meters * 1000.0).round().to_int_clamped(-2000, 2000) }

pub fn toss(tilt: Tilt, speed: Speed, spin: Spin) -> Throw { Throw { tilt, speed, spin } }

// The steps from `first` to `last`.
pub fn steps(first: Int, last: Int) -> List<Int> {
  List.filled_by(last - first + 1, at => first + at)
}

pub fn dressed(take throw: Throw, straw: [Int] = [], iron: [Int] = []) -> Throw {
  for step in straw { throw.dressing.covers[step - 1] = :straw }
  for step in iron { throw.dressing.covers[step - 1] = :iron }
  throw
}

// These earn three stars. They were found by a search.
pub table winning_throws(order: Order) -> List<Throw> {
  :miller  => [toss(120, 49, -35), toss(55, 1, -105), toss(-50, 7, 115)]
  :duchess => [toss(-175, 49, -65), toss(150, 41, 70), toss(85, 6, 110)]
  :giant   => [toss(125, 13, -120), toss(-155, 33, -115), toss(-5, 14, 35)]
  :abbot   => [toss(135, 21, 85), toss(-160, 56, 5), toss(-45, 43, -20)]
  :carter  => [toss(5, 59, -95), toss(20, 53, 65), toss(55, 28, -100)]
  :admiral => [toss(75, 31, 95), toss(150, 4, -90), toss(-135, 20, -15)]
}

pub const fine_wheel = winning_throws(:miller)

// These throws, with as much of their dressing as there's stock for.
pub fn in_stock(throws: [Throw], bales: Int = 48, plates: Int = 6) -> List<Throw> {
  var game: List<Throw> = throws
  var straw = 0, iron = 0
  for edit throw in game {
    for edit cover in throw.dressing.covers {
      if cover == :straw { straw += 1 }
      if cover == :iron { iron += 1 }
      if (cover == :straw and straw > bales) or (cover == :iron and iron > plates) { cover = :bare }
    }
  }

  game
}

// Generated throws are tried on bare steps, and then with a block's whole stock.
pub fn bare_then_dressed(throws: [Throw]) -> List<Throw> {
  (bales, plates) = each((0, 0), (48, 6))
  in_stock(throws, bales: bales, plates: plates)
}

// A customer's block, after these throws.
pub fn played(order: Order, throws: [Throw]) -> Replay {
  played_with(order.rock, order.block(), throws)
}

pub fn played_with(rock: Rock, block: Outline, throws: [Throw]) -> Replay {
  var history = Replay(rock, block)
  for throw in throws { history.tip(throw) }
  if history.throws() != throws { panic("a throw was refused") }
  history
}
