import test_tabs { becomes_true, css, wait }
import ./playing { aim, choose, open_game, text_of, throw_and_skip }

with test_tabs

test "the sliders show the throw in their own units" {
  tab = open_game()
  aim(tab, -150, 42, 110)
  expect text_of(tab, ".reading") == "-150° | 4.2 m/s | 110 rpm"
}

test "a descent plays out, and then the stone is back in the loft" {
  set_time_limit(2m)
  tab = open_game()
  tab.click("Tip it down")
  wait(2s)
  expect tab.is_visible("Descent 1 of 3") and tab.is_disabled("Angle")
  expect becomes_true(20s, () => tab.is_visible("Descent 2 of 3"))
  expect tab.is_enabled("Angle") and tab.is_enabled("Tip it down")
}

test "muting outlasts a reload" {
  tab = open_game()
  expect tab.attribute("Mute", "aria-pressed") == "false"
  tab.click("Mute")
  tab.reload()
  expect tab.attribute("Mute", "aria-pressed") == "true"
}

test "the keys that the help lists work, even from a slider, but not behind the help" {
  tab = open_game()
  tab.click("How to play")
  tab.press("t")
  tab.click("Back to work")
  expect tab.is_enabled("Tip it down")
  tab.press_in("Angle", "t")
  tab.press("r")
  expect tab.is_visible("Skip to the bottom")
  tab.press("s")
  expect text_of(tab, ".caption") == "Descent 2 of 3"
  tab.press("r")
  tab.press("t")
  expect text_of(tab, ".caption") == "Replay: Descent 1 of 3"
}

test "the page fits a phone" {
  set_time_limit(2m)
  tab = open_game()
  tab.resize(360, 740)
  tab.click("How to play")
  expect tab.texts(css("dialog p")).size == 6 and tab.has_text(css("dialog"), "“Set up again”")
  expect tab.bounding_box(css("dialog h2")).y > 0.0
  tab.click("Back to work")
  for _ in 0..3 {
    throw_and_skip(tab, 30, 40, 20)
    expect not tab.overflows_horizontally(css("html"))
  }
}

test "random play doesn't break the page" {
  set_time_limit(3m)
  open_game().run_random_steps(40)
}

test "a phone shows all six customers, and has the order by the sliders" {
  tab = open_game()
  expect not tab.is_visible(css("#wanted"))
  tab.resize(each(320, 390), 740)
  width = tab.bounding_box(css("html")).width
  names = tab.bounding_boxes(css(".customer"))
  expect names.size == 6 and names.all(name => name.x >= 0.0 and name.x + name.width <= width)
  for at in 1..6 { expect not names[at].overlaps(names[at - 1]) }
  choose(tab, "Abbot")
  expect text_of(tab, "#wanted") == "Wanted: an egg of at least 850 kg"
  expect 0.0 < tab.bounding_box("Spin").y - tab.bounding_box(css("#wanted")).y < 200.0
}

test "the key M mutes and unmutes, and the key ? opens the help" {
  tab = open_game(1366, 768)
  for is_muted in ["true", "false"] {
    tab.press("m")
    expect tab.attribute("Mute", "aria-pressed") == is_muted
  }

  expect not tab.is_visible("Let the stairs do the carving")
  tab.press("?")
  expect tab.is_visible("Let the stairs do the carving")
}
