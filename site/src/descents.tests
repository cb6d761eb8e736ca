import test_tabs { BrowserTab, css, role, wait }
import ./playing {
  aim, choose, has_forecast, lay, open_game, steps_with, text_of, throw_all, throw_and_skip,
}
import ./rules/helpers { played, steps, toss }

with test_tabs

test "each descent has its own time, chips and shoves" {
  set_time_limit(2m)
  history = played(:giant, [toss(125, 13, -120), toss(0, 50, 0)])
  expected = history.descents.map(trip => {
    chips = history.carving.chips.count(chip => trip.start <= chip.blow.tick <= trip.end)
    shoves = history.frames[trip.end].apprentice.shoves.with_noun("shove", "shoves")
    seconds = (F64(trip.end - trip.start) / 240.0).to_fixed(1)
    "{seconds} s, {chips.with_noun("chip", "chips")}, {shoves}"
  })

  tab = open_game()
  choose(tab, "Giant")
  throw_all(tab, history.throws())

  // The one that's under way isn't listed yet.
  tab.click("Tip it down")
  expect text_of(tab, "li small") == expected.join(" | ")
}

pub const first_button = "Set up again: descent 1"
pub const second_button = "Set up again: descent 2"

// The sliders' readings, the steps that have straw, and those that have iron.
fn controls_of(tab: BrowserTab) -> (Text, List<Int>, List<Int>) {
  (text_of(tab, ".reading"), steps_with(tab, "straw"), steps_with(tab, "iron"))
}

pub fn tip_dressed(tab: BrowserTab) {
  lay(tab, "Iron", [3])
  lay(tab, "Straw", [5, 6, 7, 9])
  throw_and_skip(tab, -20, 35, 20)
}

pub fn has_first_setup(tab: BrowserTab) -> Bool {
  controls_of(tab) == ("-20° | 3.5 m/s | 20 rpm", [5, 6, 7, 9], [3])
}

test "one press brings back a descent's throw and dressing, and doesn't tip the stone" {
  set_time_limit(2m)
  tab = open_game()
  tip_dressed(tab)
  expect text_of(tab, "#total").starts_with("14 chips,") and text_of(tab, "#weight") == "842 kg"
  aim(tab, 90, 10, -100)
  stone = ".caption, #likeness, #weight, #total, tbody tr, li"
  (shown, saved) = (text_of(tab, stone), tab.stored(:local, "order-book"))
  tab.click(first_button)
  expect has_first_setup(tab) and text_of(tab, "#left-off") == ""
  expect ["Angle", "Speed", "Spin"].map(slider => tab.value(slider)) == ["-20", "35", "20"]
  expect has_forecast(tab, "Step 3 will chip off 29.7 kg, for a likeness of 32%.")
  expect text_of(tab, "#stock") == "40 bales and 4 plates left"
  expect text_of(tab, stone) == shown and tab.stored(:local, "order-book") == saved

  tab.click("Tip it down")
  expect tab.is_disabled(first_button)
  tab.click("Skip to the bottom")
  expect text_of(tab, "#likeness, #weight") == "40% | 785 kg"
  expect text_of(tab, "#total").starts_with("25 chips,")
  expect tab.texts(css(".covers")) == ["straw on 5–7, 9; iron on 3", "straw on 5–7, 9; iron on 3"]
  expect steps_with(tab, "bare").size == 24
}

test "setting up replaces what's laid, a second press changes nothing, and the player still can" {
  set_time_limit(2m)
  tab = open_game()
  tip_dressed(tab)
  lay(tab, "Straw", [1, 2, 3])
  lay(tab, "Iron", [9, 10])
  tab.click(first_button)
  expect has_first_setup(tab)
  shown = tab.screen()
  tab.click(first_button)
  expect tab.screen() == shown
  tab.click("Clear the stair")
  expect controls_of(tab) == ("-20° | 3.5 m/s | 20 rpm", [], [])

  tab.click(first_button)
  tab.type("Spin", "21")
  lay(tab, "Straw", [6, 8])
  expect controls_of(tab) == ("-20° | 3.5 m/s | 21 rpm", [5, 7, 8, 9], [3])
  expect text_of(tab, "li strong, .covers") == "-20°, 3.5 m/s, 20 rpm | straw on 5–7, 9; iron on 3"
}

test "each button has its own descent's setup, and a finished block has no buttons" {
  set_time_limit(2m)
  tab = open_game()
  choose(tab, "Duchess")
  lay(tab, "Straw", steps(10, 20))
  throw_and_skip(tab, 40, 20, -60)
  lay(tab, "Straw", [1, 2])
  lay(tab, "Iron", [4])
  throw_and_skip(tab, -90, 50, 75)
  expect tab.texts(css("li button")) == ["Set up again", "Set up again"]
  tab.click(role(:button, second_button))
  expect has_forecast(tab, "Step 5 will chip off 6.5 kg, for a likeness of 58%.")

  // The page is scrolled back for this, to where it would be the second half of a double click.
  wait(600ms)
  tab.click(role(:button, first_button))
  expect has_forecast(tab, "Step 2 will chip off 4.2 kg, for a likeness of 58%.")
  expect controls_of(tab) == ("40° | 2.0 m/s | -60 rpm", steps(10, 20), [])

  tab.click("Tip it down")
  expect tab.is_disabled(first_button) and tab.is_disabled(second_button)
  tab.click("Skip to the bottom")
  expect text_of(tab, "#likeness, #weight, .stars") == "60% | 1,009 kg | ★☆☆"
  expect text_of(tab, "#total").starts_with("18 chips,") and tab.count(css("li button")) == 0
  tab.click("Replay")
  expect tab.count(css("li")) == 3 and tab.count(css("li button")) == 0
}

test "a bare descent can be set up after a reload, from the keyboard too" {
  set_time_limit(2m)
  tab = open_game()
  throw_and_skip(tab, 120, 49, -35)
  tab.reload()
  lay(tab, "Straw", [4])
  input = each("mouse", "enter", "space")
  if input == "mouse" { tab.click(first_button) } else { tab.press_in(first_button, input) }
  expect controls_of(tab) == ("120° | 4.9 m/s | -35 rpm", [], [])
  expect has_forecast(tab, "It will land on step 4 without a chip.")
}

test "a setup outlasts the replay, which disables the button, but not a reload" {
  set_time_limit(2m)
  tab = open_game()
  tip_dressed(tab)
  tab.click(first_button)
  tab.click("Show chip 1")
  expect tab.is_disabled(first_button)
  tab.click("Replay")
  expect tab.is_visible("Pause") and tab.is_disabled(first_button)
  tab.click("Leave the replay")
  expect tab.is_enabled(first_button) and has_first_setup(tab)
  tab.reload()
  expect steps_with(tab, "bare").size == 24 and tab.count(css("li")) == 1
}

test "a dressing that the block can't pay for again is laid while it lasts, and the page says so" {
  set_time_limit(2m)
  tab = open_game()
  lay(tab, "Iron", [1, 2, 3, 24])
  lay(tab, "Straw", steps(4, 23))
  throw_and_skip(tab, -20, 35, 20)
  lay(tab, "Straw", steps(1, 24))
  throw_and_skip(tab, 50, 10, 0)

  // What's laid goes back into the stock first.
  lay(tab, "Iron", [10, 11])
  for _ in 0..2 {
    tab.click(first_button)
    expect controls_of(tab) == ("-20° | 3.5 m/s | 20 rpm", [4, 5, 6, 7], [1, 2])
    expect text_of(tab, "#stock") == "0 bales and 0 plates left"
    expect text_of(tab, "#left-off")
      == "This block has too little left, so it goes without straw on 8–23; iron on 3, 24."
  }

  tab.click("Tip it down")
  tab.reload()
  expect tab.texts(css(".covers"))[2] == "straw on 4–7; iron on 1–2"
}

test "the word on what was left off goes when the stair changes, and outlasts a replay" {
  set_time_limit(2m)
  tab = open_game()
  lay(tab, "Iron", steps(1, 6))
  throw_and_skip(tab, -20, 35, 20)

  // No plates are left, so the stair stays bare.
  tab.click(first_button)
  tab.click("Replay")
  expect text_of(tab, "#left-off") == ""
  tab.click("Leave the replay")
  expect text_of(tab, "#left-off").ends_with("goes without iron on 1–6.")
  match each("dress", "clear", "tip", "leave") {
    "dress" => lay(tab, "Straw", [1])
    "clear" => tab.click("Clear the stair")
    "tip" => throw_and_skip(tab, -20, 35, 20)
    else => for customer in ["Giant", "Miller"] { choose(tab, customer) }
  }

  expect text_of(tab, "#left-off") == ""
}
