import test_tabs { css }
import ./playing { aim, choose, has_forecast, lay, open_game, steps_with, text_of, throw_and_skip }
import ./rules/helpers { steps }

with test_tabs

test "a step keeps its straw if there's no iron left, and the page says why" {
  set_time_limit(2m)
  tab = open_game()
  expect text_of(tab, "#stock") == "48 bales and 6 plates left"
  lay(tab, "Iron", steps(1, 6))
  lay(tab, "Straw", [7])
  lay(tab, "Iron", [7])
  expect tab.is_visible("This block has no plates left, so step 7 stays as it was.")
  expect tab.is_visible("Step 7, straw") and steps_with(tab, "iron") == steps(1, 6)
  lay(tab, "Straw", [6])
  expect text_of(tab, "#stock") == "46 bales and 1 plate left"
  lay(tab, "Iron", [7])
  expect steps_with(tab, "straw") == [6] and steps_with(tab, "iron") == [1, 2, 3, 4, 5, 7]
  expect text_of(tab, "#stock") == "47 bales and 0 plates left"
  tab.click("Clear the stair")
  expect steps_with(tab, "bare").size == 24
  expect text_of(tab, "#stock") == "48 bales and 6 plates left"
}

test "baring a step gives back what was on it, and so does pressing it again" {
  tab = open_game()
  lay(tab, "Straw", [1, 2, 24, 2])
  lay(tab, "Iron", [3, 4])
  lay(tab, "Bare", [1, 3, 9])
  expect steps_with(tab, "straw") == [24] and steps_with(tab, "iron") == [4]
  expect text_of(tab, "#stock") == "47 bales and 5 plates left"
}

test "the keyboard reaches every step, and they take just one press of Tab" {
  tab = open_game()
  tab.press_in("Iron", "enter")
  tab.focus("Step 1, bare")
  for key in ["right", "right", "space", "end", "enter", "left"] { tab.press(key) }
  expect steps_with(tab, "iron") == [3, 24]
  expect text_of(tab, `.steps [tabindex="0"]`) == "23" and tab.is_focused("Step 23, bare")
}

test "a finger can dress a step on a phone" {
  tab = open_game(360, 740, is_touch: true)
  tab.tap("Step 16, bare")
  expect steps_with(tab, "straw") == [16]
  expect tab.bounding_boxes(css(".steps button")).all(box => min(box.width, box.height) >= 36.0)
}

test "only dressing that has been tipped is spent, and every descent starts bare" {
  set_time_limit(2m)
  tab = open_game()
  lay(tab, "Straw", [1, 9])
  lay(tab, "Iron", [2])
  tab.click("Tip it down")
  expect tab.is_disabled("Step 9, straw")
  tab.click("Skip to the bottom")
  expect steps_with(tab, "bare").size == 24
  lay(tab, "Iron", [5])
  tab.click("Replay")
  expect steps_with(tab, "iron") == [2]
  tab.click("Leave the replay")
  expect steps_with(tab, "iron") == [5] and text_of(tab, "#stock") == "46 bales and 4 plates left"
  if each(true, false) {
    tab.reload()
  } else {
    choose(tab, "Giant")
    expect text_of(tab, "#stock") == "48 bales and 6 plates left"
    choose(tab, "Miller")
  }

  expect steps_with(tab, "bare").size == 24
  expect text_of(tab, "#stock") == "46 bales and 5 plates left"
}

test "a scrapped block's dressing goes with it" {
  set_time_limit(2m)
  tab = open_game()
  lay(tab, "Iron", [2])
  throw_and_skip(tab, -20, 35, 20)
  lay(tab, "Straw", [5])
  tab.click("Scrap this block")
  tab.click("Scrap it")
  expect text_of(tab, "#stock") == "48 bales and 6 plates left"
}

test "straw below the landing saves a stone from the other steps, while bales last" {
  set_time_limit(2m)
  tab = open_game()
  tab.click("Straw below the landing")
  expect steps_with(tab, "straw") == steps(4, 24) and tab.is_disabled("Straw below the landing")
  expect text_of(tab, "#stock") == "27 bales and 6 plates left"
  expect has_forecast(tab, "Step 3 will chip off 44.0 kg, for a likeness of 30%.")
  throw_and_skip(tab, -20, 35, 20)
  expect text_of(tab, "#weight, #total") == "1,122 kg | 1 chip, 44.0 kg"

  lay(tab, "Straw", steps(1, 24))
  expect text_of(tab, "#stock") == "3 bales and 6 plates left"
  expect text_of(tab, "#forecast") == "It will reach the yard without a chip."
  throw_and_skip(tab, -20, 35, 20)
  expect text_of(tab, "#weight, #total") == "1,122 kg | 1 chip, 44.0 kg"

  tab.click("Straw below the landing")
  lay(tab, "Straw", [7])
  expect tab.is_visible("This block has no bales left, so step 7 stays as it was.")
  expect steps_with(tab, "straw") == [4, 5, 6] and tab.is_disabled("Straw below the landing")
  throw_and_skip(tab, -20, 35, 20)
  for _ in 0..2 {
    expect text_of(tab, "#likeness, #weight") == "40% | 1,034 kg"
    expect text_of(tab, "#total").starts_with("13 chips,")
    expect text_of(tab, ".covers") == "straw on 4–24 | straw on 1–24 | straw on 4–6"
    tab.reload()
  }

  tab.click("Try a new block")
  expect text_of(tab, "#stock") == "48 bales and 6 plates left"
}

test "straw goes below the lowest step that the forecast names, and nowhere if it names none" {
  set_time_limit(2m)
  tab = open_game()
  lay(tab, "Straw", steps(3, 24))
  expect tab.is_disabled("Straw below the landing")

  // This one lands on step 3 without a chip.
  choose(tab, "Giant")
  tab.click("Straw below the landing")
  expect steps_with(tab, "straw") == steps(4, 24)

  // This one's first chip is on step 2, and its second on step 3.
  choose(tab, "Carter")
  aim(tab, -115, 35, 20)
  lay(tab, "Iron", [2, 9])
  tab.click("Straw below the landing")
  expect steps_with(tab, "straw") == steps(4, 8) + steps(10, 24)
}
