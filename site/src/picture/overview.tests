import test_tabs { BrowserTab, TestColor, css, wait }
import ../playing { aim, carve_a_fine_wheel, open_game, throw_and_skip }
import ../rules/helpers { played, toss }
import ../rules/survey { nose_of }

with test_tabs

const gold = TestColor { r: 0xff, g: 0xc2, b: 0x47, a: 255 }
const green = TestColor { r: 0x7f, g: 0xd6, b: 0xc2, a: 255 }
const pink = TestColor { r: 0xff, g: 0x9a, b: 0xb0, a: 255 }
const white = TestColor { r: 0xff, g: 0xf6, b: 0xe0, a: 255 }

// On a canvas that's this wide, a meter of the map is 7.5 pixels.
fn color_on_map(tab: BrowserTab, height: F64, place: Vector) -> TestColor {
  tab.color_at(css("#tower"), 75.0 + 7.5 * place.x, height - 108.75 + 7.5 * place.y)
}

// For each step, the descents that its dots stand for, from the stair outward.
fn dots(tab: BrowserTab) -> List<List<Int>> {
  wait(400ms)
  height = tab.bounding_box(css("#tower")).height
  List.filled_by(24, above => {
    var pile = List<Int>()
    for spacing in [0.75, -0.75] {
      for place in 1..20 {
        spot = nose_of(above + 1) + Vector(-0.45, spacing * F64(place))
        descent = [gold, green, pink].find(color_on_map(tab, height, spot)) else break
        pile.push(descent + 1)
      }
    }

    pile
  })
}

fn dots_owed(history: Replay, tick: Int) -> List<List<Int>> {
  var piles = List.filled(24, List<Int>())
  for at, trip in history.descents {
    for chip in history.carving.chips {
      if trip.start <= chip.blow.tick <= min(trip.end, tick) {
        piles[chip.blow.step - 1].push(at + 1)
      }
    }
  }

  piles
}

test "the map has one dot for each chip, at its step and in its descent's color" {
  set_time_limit(2m)
  history = played(:miller, [toss(120, 49, -35), toss(55, 1, -105), toss(-50, 7, 115)])
  tab = open_game()
  expect dots(tab).all(pile => pile.is_empty())
  carve_a_fine_wheel(tab)

  // The stone's own mark is clear of the steps at both ends of a descent.
  for tick in [history.last_tick() - 1, history.descents[0].end, history.descents[1].end, 0] {
    tab.type("Moment in the replay", "{tick}")
    expect dots(tab) == dots_owed(history, tick)
  }
}

test "chips of one moment get a dot each, at their own steps, and not before they break" {
  set_time_limit(2m)
  history = played(:carter, [toss(-115, 35, 20)])
  tick = history.carving.chips[0].blow.tick
  tab = open_game()
  playing.choose(tab, "Carter")
  throw_and_skip(tab, -115, 35, 20)
  tab.type("Moment in the replay", "{tick - 1}")
  expect dots(tab).all(pile => pile.is_empty())
  tab.type("Moment in the replay", "{tick}")
  expect dots(tab) == [[], [1], [1]] + List.filled(21, List<Int>())

  height = tab.bounding_box(css("#tower")).height
  expect color_on_map(tab, height, history.frames[tick].pose.middle) == white
}

test "the map doesn't give away a descent before it has been seen" {
  set_time_limit(2m)
  history = played(:miller, [toss(120, 49, -35)])
  tab = open_game()
  aim(tab, 120, 49, -35)
  tab.click("Slow")
  tab.click("Tip it down")
  expect dots(tab).all(pile => pile.is_empty())
  tab.click("Skip to the bottom")
  expect dots(tab) == dots_owed(history, history.last_tick())
  expect dots(tab).sum(pile => pile.size) == 17
}
