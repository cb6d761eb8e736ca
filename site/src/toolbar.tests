import test_tabs
import ./playing { open_game, text_of }

with test_tabs

test "muting outlasts a reload" {
  tab = open_game()
  expect tab.attribute("Mute", "aria-pressed") == "false"
  tab.click("Mute")
  tab.reload()
  expect tab.attribute("Mute", "aria-pressed") == "true"
}

test "the keys that the help lists work, even from a slider, but not behind the help" {
  tab = open_game()
  tab.click("How to play")
  tab.press("t")
  tab.click("Back to work")
  expect tab.is_enabled("Tip it down")
  tab.press_in("Angle", "t")
  tab.press("r")
  expect tab.is_visible("Skip to the bottom")
  tab.press("s")
  expect text_of(tab, ".caption") == "Descent 2 of 3"
  tab.press("r")
  tab.press("t")
  expect text_of(tab, ".caption") == "Replay: Descent 1 of 3"
}

test "the key M mutes and unmutes, and the key ? opens the help" {
  tab = open_game(1366, 768)
  for is_muted in ["true", "false"] {
    tab.press("m")
    expect tab.attribute("Mute", "aria-pressed") == is_muted
  }

  expect not tab.is_visible("Let the stairs do the carving")
  tab.press("?")
  expect tab.is_visible("Let the stairs do the carving")
}
