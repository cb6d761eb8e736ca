import test_tabs { BrowserTab, css, wait }
import ./playing { chip_rows, choose, lay, open_game, text_of, throw_all, throw_and_skip }
import ./rules/helpers { played, toss }

with test_tabs

test "every chip has one row, with its own step and figures" {
  set_time_limit(2m)
  throws = [toss(120, 49, -35), toss(0, 60, 90)]
  history = played(:miller, throws)
  in_first = played(:miller, throws[..1]).carving.chips.size

  tab = open_game()
  expect text_of(tab, "#total") == "0 chips, 0.0 kg"
  throw_all(tab, throws)

  // The table draws only the rows that are in view.
  tab.resize(1280, 1400)
  var rows = Set<Text>()
  for _ in 0..4 {
    for row in chip_rows(tab) { rows.add(row) }
    tab.scroll_by(css("table"), 0.0, 250.0)
    wait(400ms)
  }

  expect rows.size == history.carving.chips.size
  for at, chip in history.carving.chips {
    descent = if at < in_first { 1 } else { 2 }
    impact = (F64(chip.blow.impact) / 100.0).to_fixed(1)
    kilos = (F64(chip.doubled_area) / 2000.0).to_fixed(1)
    expect rows.has(
      "{at + 1} | {descent} | {chip.blow.step} | {impact} m/s | {chip.blow.angle}° | {kilos} kg"
    )
  }
}

// The numbers and weights of the first two rows.
fn top_weights(tab: BrowserTab) -> List<Text> { tab.texts(css("td .tag, td:last-child"))[..4] }

test "the rows sort by weight, either way, and Show still goes to its own chip" {
  set_time_limit(2m)
  tab = open_game(1366, 768)
  throw_and_skip(tab, 120, 49, -35)
  heading = css("th button", text: "Weight")
  tab.click(heading)
  expect top_weights(tab) == ["16", "1.1 kg", "6", "1.5 kg"]
  tab.click("Show chip 8")
  expect text_of(tab, "#likeness, #weight") == "67% | 851 kg"
  tab.click(heading)
  expect top_weights(tab) == ["1", "171.4 kg", "3", "120.6 kg"]
}

test "a chip from iron is marked, and has the impact that counted" {
  (customer, row) = each(
    ("Miller", "1 | 1 | 3 | iron 8.0 m/s | 100° | 218.3 kg"),
    ("Giant", "1 | 1 | 3 | iron 4.9 m/s | 89° | 7.1 kg"),
  )
  tab = open_game()
  choose(tab, customer)
  lay(tab, "Iron", [3])
  throw_and_skip(tab, -20, 35, 20)
  expect chip_rows(tab)[0] == row
}

test "iron can reverse the order of one moment's chips, and marks only its own" {
  tab = open_game()
  choose(tab, "Carter")
  lay(tab, "Iron", [2])
  throw_and_skip(tab, -115, 35, 20)
  expect chip_rows(tab)[..2]
    == ["1 | 1 | 2 | iron 5.4 m/s | 98° | 61.2 kg", "2 | 1 | 3 | 5.2 m/s | 96° | 33.1 kg"]
}

test "a row's mark comes from its own descent's dressing" {
  tab = open_game()
  tab.click("Straw below the landing")
  throw_and_skip(tab, -20, 35, 20)
  lay(tab, "Iron", [3])
  throw_and_skip(tab, -20, 35, 20)
  [first, second, ..] = chip_rows(tab) else panic("expected two rows")
  expect first == "1 | 1 | 3 | 5.3 m/s | 100° | 44.0 kg" and second.starts_with("2 | 2 | 3 | iron ")
}
