import test_tabs { BrowserTab, TestColor, css, wait }
import ../playing { aim, lay, open_game, throw_all, throw_and_skip }
import ../rules/helpers { fine_wheel, played, steps, toss }
import ../rules/survey { nose_of }

with test_tabs

const gold = TestColor { r: 0xff, g: 0xc2, b: 0x47, a: 255 }
const green = TestColor { r: 0x7f, g: 0xd6, b: 0xc2, a: 255 }
const pink = TestColor { r: 0xff, g: 0x9a, b: 0xb0, a: 255 }
const white = TestColor { r: 0xff, g: 0xf6, b: 0xe0, a: 255 }

// On a canvas that's this wide, a meter of the map is 7.5 pixels.
fn color_on_map(tab: BrowserTab, height: F64, place: Vector) -> TestColor {
  tab.color_at(css("#tower"), 75.0 + 7.5 * place.x, height - 108.75 + 7.5 * place.y)
}

// For each step, the descents that its dots stand for, from the stair outward.
fn dots(tab: BrowserTab) -> List<List<Int>> {
  wait(400ms)
  height = tab.bounding_box(css("#tower")).height
  List.filled_by(24, above => {
    var pile = List<Int>()
    for spacing in [0.75, -0.75] {
      for place in 1..20 {
        spot = nose_of(above + 1) + Vector(-0.45, spacing * F64(place))
        descent = [gold, green, pink].find(color_on_map(tab, height, spot)) else break
        pile.push(descent + 1)
      }
    }

    pile
  })
}

fn dots_owed(history: Replay, tick: Int) -> List<List<Int>> {
  var piles = List.filled(24, List<Int>())
  for at, trip in history.descents {
    for chip in history.carving.chips {
      if trip.start <= chip.blow.tick <= min(trip.end, tick) {
        piles[chip.blow.step - 1].push(at + 1)
      }
    }
  }

  piles
}

test "the map has one dot for each chip, at its step and in its descent's color" {
  set_time_limit(2m)
  history = played(:miller, fine_wheel)
  tab = open_game()
  expect dots(tab).all(pile => pile.is_empty())
  throw_all(tab, fine_wheel)

  // The stone's own mark is clear of the steps at both ends of a descent.
  for tick in [history.last_tick() - 1, history.descents[0].end, history.descents[1].end, 0] {
    tab.type("Moment in the replay", "{tick}")
    expect dots(tab) == dots_owed(history, tick)
  }
}

test "chips of one moment get a dot each, at their own steps, and not before they break" {
  set_time_limit(2m)
  history = played(:carter, [toss(-115, 35, 20)])
  tick = history.carving.chips[0].blow.tick
  tab = open_game()
  playing.choose(tab, "Carter")
  throw_and_skip(tab, -115, 35, 20)
  tab.type("Moment in the replay", "{tick - 1}")
  expect dots(tab).all(pile => pile.is_empty())
  tab.type("Moment in the replay", "{tick}")
  expect dots(tab) == [[], [1], [1]] + List.filled(21, List<Int>())

  height = tab.bounding_box(css("#tower")).height
  expect color_on_map(tab, height, history.frames[tick].pose.middle) == white
}

test "the map doesn't give away a descent before it has been seen" {
  set_time_limit(2m)
  history = played(:miller, [toss(120, 49, -35)])
  tab = open_game()
  aim(tab, 120, 49, -35)
  tab.click("Slow")
  tab.click("Tip it down")
  expect dots(tab).all(pile => pile.is_empty())
  tab.click("Skip to the bottom")
  expect dots(tab) == dots_owed(history, history.last_tick())
  expect dots(tab).sum(pile => pile.size) == 17
}

// The steps that have about this color, at this offset from the middle of their tread.
fn steps_showing(tab: BrowserTab, offset: Vector, r: Int, g: Int, b: Int) -> List<Int> {
  wait(400ms)
  height = tab.bounding_box(css("#tower")).height
  steps(1, 24).filter(step => {
    seen = color_on_map(tab, height, nose_of(step) + Vector(-0.45, 0.0) + offset)
    (Int(seen.r) - r).abs() + (Int(seen.g) - g).abs() + (Int(seen.b) - b).abs() < 40
  })
}

fn tufts(tab: BrowserTab) -> List<Int> { steps_showing(tab, Vector(0.13, -0.7), 0xe8, 0xc0, 0x62) }
fn plates(tab: BrowserTab) -> List<Int> { steps_showing(tab, Vector(0.0, 0.2), 0xa9, 0xbd, 0xd1) }

// A ring also passes under the step before its own, so this looks for its top and its bottom.
fn rings(tab: BrowserTab) -> List<Int> {
  tops = steps_showing(tab, Vector(0.0, -1.2), 0xff, 0x46, 0x36)
  steps_showing(tab, Vector(0.0, 1.2), 0xff, 0x46, 0x36).filter(step => tops.has(step))
}

test "the map has a tuft over each step of straw and a block on each of iron, in the replay too" {
  set_time_limit(2m)
  tab = open_game()
  lay(tab, "Straw", [8, 9, 24])
  lay(tab, "Iron", [10, 17])
  expect tufts(tab) == [8, 9, 24] and plates(tab) == [10, 17]
  throw_and_skip(tab, -20, 35, 20)
  expect tufts(tab) == [] and plates(tab) == []
  tab.type("Moment in the replay", "0")
  expect tufts(tab) == [8, 9, 24] and plates(tab) == [10, 17]
}

test "the map rings the landing, if there is one, and only while aiming" {
  set_time_limit(2m)
  tab = open_game()
  expect rings(tab) == [3]
  lay(tab, "Straw", steps(1, 15))
  expect rings(tab) == [16]
  lay(tab, "Straw", steps(16, 24))
  expect rings(tab) == []
  tab.click("Clear the stair")
  tab.click("Tip it down")
  expect rings(tab) == []
}

test "the map shows a descent that's set up again" {
  set_time_limit(2m)
  tab = open_game()
  lay(tab, "Straw", [8, 9, 24])
  lay(tab, "Iron", [10, 17])
  throw_and_skip(tab, -20, 35, 20)
  lay(tab, "Straw", steps(1, 12))
  expect rings(tab) != [3]
  tab.click("Set up again: descent 1")
  expect tufts(tab) == [8, 9, 24] and plates(tab) == [10, 17] and rings(tab) == [3]
}
