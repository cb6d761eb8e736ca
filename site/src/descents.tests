import test_tabs
import ./playing { choose, open_game, text_of, throw_and_skip }
import ./rules/carving { Carving }
import ./rules/orders { Order }
import ./rules/throw { Throw }

test "each descent has its own time, chips and shoves" with test_tabs {
  set_time_limit(2m)
  tab = open_game()
  choose(tab, "Giant")
  var work = Carving(:slate, Order.giant.block()), ticks = 0, expected = List<Text>()
  for throw in [Throw { tilt: 125, speed: 13, spin: -120 }, Throw { speed: 50 }] {
    throw_and_skip(tab, throw.tilt, throw.speed, throw.spin)
    before = work.chips.size
    frames = descent.descend(edit work, throw, ticks)
    ticks += frames.size
    chips = (work.chips.size - before).with_noun("chip", "chips")
    shoves = frames[frames.size - 1].apprentice.shoves.with_noun("shove", "shoves")
    expected.push("{(F64(frames.size - 1) / 240.0).to_fixed(1)} s, {chips}, {shoves}")
  }

  // The one that's under way isn't listed yet.
  tab.click("Tip it down")
  expect text_of(tab, "li small") == expected.join(" | ")
}
