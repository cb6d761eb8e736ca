// Watching a descent, and going back over it in the replay.
import test_tabs { becomes_true, css, wait }
import ../playing { open_game, text_of, throw_all, throw_and_skip }
import ../rules/helpers { fine_wheel }

with test_tabs

test "a descent plays out, and then the stone is back in the loft" {
  set_time_limit(2m)
  tab = open_game()
  tab.click("Tip it down")
  wait(2s)
  expect tab.is_visible("Descent 1 of 3") and tab.is_disabled("Angle")
  expect becomes_true(20s, () => tab.is_visible("Descent 2 of 3"))
  expect tab.is_enabled("Angle") and tab.is_enabled("Tip it down")
}

test "a replay starts from the block, ends with the same stone, and adds no chips" {
  set_time_limit(2m)
  tab = open_game()
  expect tab.is_disabled("Replay")
  throw_and_skip(tab, 120, 49, -35)
  before = text_of(tab, "#likeness, #weight, #total")
  tab.click("Replay")
  expect text_of(tab, "#weight") == "1,166 kg" and tab.is_disabled("Tip it down")
  expect becomes_true(20s, () => tab.is_visible("Descent 2 of 3"))
  expect text_of(tab, "#likeness, #weight, #total") == before
}

test "a replay can be slowed, paused, wound back and left" {
  set_time_limit(2m)
  tab = open_game()
  throw_all(tab, fine_wheel)
  tab.click("Slow")
  tab.click("Replay")
  wait(4s)
  tab.click("Pause")
  wait(2s)
  expect 220 <= (tab.value("Moment in the replay").to_int() else 0) <= 240
  tab.type("Moment in the replay", "0")
  expect text_of(tab, "#weight") == "1,166 kg"
  tab.click("Leave the replay")
  expect text_of(tab, "#weight, .stars") == "739 kg | ★★★"
}

test "the timeline has a mark for each chip, at the moment that it broke" {
  set_time_limit(2m)
  tab = open_game()
  throw_and_skip(tab, 120, 49, -35)
  tab.click("Show chip 8")
  moment = tab.value("Moment in the replay").to_float() else panic("no moment")
  last = tab.attribute("Moment in the replay", "max")?.to_float() else panic("no end")
  track = tab.bounding_box(css(".marks"))
  marks = tab.bounding_boxes(css(".marks span"))
  expect marks.size == 17 and text_of(tab, "#total") == "17 chips, 341.0 kg"
  expect marks[7].x.is_near(track.x + track.width * moment / last, 2.0)

  // The chips and the stone add up to the block's 1,166 kg.
  tab.click("Leave the replay")
  expect text_of(tab, "#weight") == "825 kg"
}
