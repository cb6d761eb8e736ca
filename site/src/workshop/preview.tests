// What the forecast says, and that the descent then bears it out.
import test_tabs { css }
import ../playing { aim, chip_rows, choose, has_forecast, lay, open_game, text_of, throw_and_skip }
import ../rules/helpers { steps }

with test_tabs

test "the opening throw takes the one chip that's forecast" {
  tab = open_game()
  expect has_forecast(tab, "Step 3 will chip off 44.0 kg, for a likeness of 30%.")
  throw_and_skip(tab, -20, 35, 20)
  expect text_of(tab, "li small") == "8.5 s, 12 chips, 0 shoves"
}

test "a chip is forecast and listed, though a blunter corner is struck harder" {
  (customer, tilt, speed, spin, step, blow) =
    each(("Miller", -38, 10, 12, 1, "3.4 m/s | 99°"), ("Duchess", -59, 38, 16, 3, "4.3 m/s | 96°"))
  tab = open_game()
  choose(tab, customer)
  aim(tab, tilt, speed, spin)
  expect has_forecast(tab, "Step {step} will chip off")
  throw_and_skip(tab, tilt, speed, spin)
  expect chip_rows(tab)[0].starts_with("1 | 1 | {step} | {blow} |")
}

test "two chips on one step are forecast together, and get a row each" {
  tab = open_game()
  choose(tab, "Abbot")
  aim(tab, 14, 35, 20)
  expect has_forecast(tab, "Step 3 will chip off 27.4 kg, for a likeness of 35%.")
  throw_and_skip(tab, 14, 35, 20)
  expect chip_rows(tab)[..2]
    == ["1 | 1 | 3 | 5.4 m/s | 157° | 6.5 kg", "2 | 1 | 3 | 4.3 m/s | 102° | 20.9 kg"]

  // That's 1,216.6 kg less both chips.
  tab.click("Show chip 2")
  expect text_of(tab, "#likeness, #weight") == "35% | 1,189 kg"
}

test "a landing across two steps names both" {
  tab = open_game()
  choose(tab, "Carter")
  aim(tab, -115, 35, 20)
  expect has_forecast(tab, "Steps 2 and 3 will chip off 46.7 kg, for a likeness of 11%.")
  throw_and_skip(tab, -115, 35, 20)
  expect chip_rows(tab)[..2]
    == ["1 | 1 | 3 | 5.2 m/s | 96° | 34.0 kg", "2 | 1 | 2 | 3.6 m/s | 98° | 12.6 kg"]
  tab.click("Show chip 1")
  expect text_of(tab, "#likeness") == "11%"
}

test "a chip that comes a blink after the first touch is forecast" {
  tab = open_game()
  choose(tab, "Admiral")
  aim(tab, -163, 58, 81)
  expect has_forecast(tab, "Step 6 will chip off 388.7 kg")

  // Here the first touch takes 1.8 kg, and another corner loses 49.6 kg in the next tick.
  choose(tab, "Carter")
  aim(tab, -14, 33, 72)
  expect has_forecast(tab, "Step 3 will chip off 51.4 kg, for a likeness of 13%.")
}

test "the warning of a light stone counts every chip of the landing" {
  tab = open_game()
  choose(tab, "Abbot")
  throw_and_skip(tab, -10, 55, 60)

  // The first chip leaves just the 850 kg that's wanted, and the second leaves 829.
  aim(tab, 117, 35, 20)
  expect tab.has_text(css("#forecast"), "That leaves it too light.")
}

test "the first chip is the one that was forecast, and Show goes back to it" {
  tab = open_game()
  aim(tab, 120, 49, -35)
  expect tab.has_text(css("#forecast"), "Step 4 will chip off 171.4 kg, for a likeness of 23%.")
  tab.click("Tip it down")
  expect text_of(tab, "#total") == "0 chips, 0.0 kg"
  tab.click("Skip to the bottom")
  tab.click("Show chip 1")

  // That's 1,166.0 kg less 171.4.
  expect text_of(tab, ".caption, #likeness, #weight") == "Replay: Descent 1 of 3 | 23% | 995 kg"
}

test "the forecast allows for the dressing" {
  set_time_limit(2m)
  tab = open_game()
  lay(tab, "Iron", [3])
  expect has_forecast(tab, "Step 3 will chip off 218.3 kg, for a likeness of 11%.")
  expect text_of(tab, "#stock") == "48 bales and 5 plates left"
  lay(tab, "Straw", steps(1, 15))
  expect has_forecast(tab, "Step 16 will chip off 10.4 kg, for a likeness of 28%.")
  lay(tab, "Straw", steps(16, 24))
  expect text_of(tab, "#forecast") == "It will reach the yard without a chip."
  choose(tab, "Giant")
  expect has_forecast(tab, "It will land on step 3 without a chip.")
  lay(tab, "Iron", [3])
  expect has_forecast(tab, "Step 3 will chip off 7.1 kg")
}

test "straw on one of two steps that are struck together leaves just the other's chip" {
  tab = open_game()
  choose(tab, "Carter")
  aim(tab, -115, 35, 20)
  lay(tab, "Straw", [3])
  expect has_forecast(tab, "Step 2 will chip off 11.7 kg")
  throw_and_skip(tab, -115, 35, 20)
  expect chip_rows(tab)[0] == "1 | 1 | 2 | 3.6 m/s | 98° | 11.7 kg"
}
