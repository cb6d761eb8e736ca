import test_tabs { BrowserTab, becomes_true, css, wait }
import ./playing { aim, chip_rows, open_game, text_of, throw_all, throw_and_skip }
import ./rules/helpers { fine_wheel, played, toss }

with test_tabs

test "every chip has one row, with its own step and figures" {
  set_time_limit(2m)
  throws = [toss(120, 49, -35), toss(0, 60, 90)]
  history = played(:miller, throws)
  in_first = played(:miller, throws[..1]).carving.chips.size

  tab = open_game()
  expect text_of(tab, "#total") == "0 chips, 0.0 kg"
  throw_all(tab, throws)

  // The table draws only the rows that are in view.
  tab.resize(1280, 1400)
  var rows = Set<Text>()
  for _ in 0..4 {
    for row in chip_rows(tab) { rows.add(row) }
    tab.scroll_by(css("table"), 0.0, 250.0)
    wait(400ms)
  }

  expect rows.size == history.carving.chips.size
  for at, chip in history.carving.chips {
    descent = if at < in_first { 1 } else { 2 }
    impact = (F64(chip.blow.impact) / 100.0).to_fixed(1)
    kilos = (F64(chip.doubled_area) / 2000.0).to_fixed(1)
    expect rows.has(
      "{at + 1} | {descent} | {chip.blow.step} | {impact} m/s | {chip.blow.angle}° | {kilos} kg"
    )
  }
}

test "the first chip is the one that was forecast, and Show goes back to it" {
  tab = open_game()
  aim(tab, 120, 49, -35)
  expect tab.has_text(css("#forecast"), "Step 4 will chip off 171.4 kg, for a likeness of 23%.")
  tab.click("Tip it down")
  expect text_of(tab, "#total") == "0 chips, 0.0 kg"
  tab.click("Skip to the bottom")
  tab.click("Show chip 1")

  // That's 1,166.0 kg less 171.4.
  expect text_of(tab, ".caption, #likeness, #weight") == "Replay: Descent 1 of 3 | 23% | 995 kg"
}

test "a replay starts from the block, ends with the same stone, and adds no chips" {
  set_time_limit(2m)
  tab = open_game()
  expect tab.is_disabled("Replay")
  throw_and_skip(tab, 120, 49, -35)
  before = text_of(tab, "#likeness, #weight, #total")
  tab.click("Replay")
  expect text_of(tab, "#weight") == "1,166 kg" and tab.is_disabled("Tip it down")
  expect becomes_true(20s, () => tab.is_visible("Descent 2 of 3"))
  expect text_of(tab, "#likeness, #weight, #total") == before
}

test "a replay can be slowed, paused, wound back and left" {
  set_time_limit(2m)
  tab = open_game()
  throw_all(tab, fine_wheel)
  tab.click("Slow")
  tab.click("Replay")
  wait(4s)
  tab.click("Pause")
  wait(2s)
  expect 220 <= (tab.value("Moment in the replay").to_int() else 0) <= 240
  tab.type("Moment in the replay", "0")
  expect text_of(tab, "#weight") == "1,166 kg"
  tab.click("Leave the replay")
  expect text_of(tab, "#weight, .stars") == "739 kg | ★★★"
}

test "the timeline has a mark for each chip, at the moment that it broke" {
  set_time_limit(2m)
  tab = open_game()
  throw_and_skip(tab, 120, 49, -35)
  tab.click("Show chip 8")
  moment = tab.value("Moment in the replay").to_float() else panic("no moment")
  end = tab.attribute("Moment in the replay", "max")?.to_float() else panic("no end")
  track = tab.bounding_box(css(".marks"))
  marks = tab.bounding_boxes(css(".marks span"))
  expect marks.size == 17 and text_of(tab, "#total") == "17 chips, 341.0 kg"
  expect marks[7].x.is_near(track.x + track.width * moment / end, 2.0)

  // The chips and the stone add up to the block's 1,166 kg.
  tab.click("Leave the replay")
  expect text_of(tab, "#weight") == "825 kg"
}

// The numbers and weights of the first two rows.
fn top_weights(tab: BrowserTab) -> List<Text> { tab.texts(css("td .tag, td:last-child"))[..4] }

test "the rows sort by weight, either way, and Show still goes to its own chip" {
  set_time_limit(2m)
  tab = open_game(1366, 768)
  throw_and_skip(tab, 120, 49, -35)
  heading = css("th button", text: "Weight")
  tab.click(heading)
  expect top_weights(tab) == ["16", "1.1 kg", "6", "1.5 kg"]
  tab.click("Show chip 8")
  expect text_of(tab, "#likeness, #weight") == "67% | 851 kg"
  tab.click(heading)
  expect top_weights(tab) == ["1", "171.4 kg", "3", "120.6 kg"]
}
