import test_tabs { BoundingBox, BrowserTab, css, wait }
import ./descents { first_button, has_first_setup, second_button, tip_dressed }
import ./playing {
  drag, middle_of, open_game, point_at_spot, press_at, save_elsewhere, save_of, shows_whole_picture,
  steps_with, text_of, throw_all,
}
import ./rules/helpers { fine_wheel, toss }

with test_tabs

// Each button that moves or replaces what's under the finger, and what's pressed to get to it.
table Button    | label: Str                | after: Str {
  tip           | "Tip it down"             | ""
  skip          | "Skip to the bottom"      | "Tip it down"
  show          | "Show chip 9"             | ""
  leave         | "Leave the replay"        | "Show chip 9"
  set_up        | "Set up again: descent 1" | ""
  scrap         | "Scrap this block"        | ""
  scrap_it      | "Scrap it"                | "Scrap this block"
  keep_it       | "Keep it"                 | "Scrap this block"
  help          | "How to play"             | ""
  back_to_work  | "Back to work"            | "How to play"
  new_block     | "Try a new block"         | ""
  next_customer | "Next customer"           | ""
}

// The Miller's block is under way, unless the button needs it finished. The Duchess's is finished,
// so her "Next customer" comes up where his was.
fn open_at(button: Button, width: Int, height: Int, is_touch: Bool) -> BrowserTab {
  descents = if button is :new_block | :next_customer { 3 } else { 1 }
  throws = List.filled(3, toss(-20, 35, 20))
  tab = open_game(width, height, is_touch: is_touch)
  save_elsewhere(tab, save_of([(:miller, throws[..descents], 0), (:duchess, throws, 0)]))
  if not button.after.is_empty() { tab.click(button.after) }
  wait(600ms)
  tab.hover(button.label)
  tab
}

// All that the page shows, with its sliders' values and how far it has scrolled.
fn state(tab: BrowserTab) -> (Text, F64) { (tab.screen(), tab.bounding_box(css("main")).y) }

test "the second half of a double press does nothing, whatever the first has put under it" {
  set_time_limit(2m)
  button = Button.all[each(0..Button.all.size)]
  (width, height, is_touch) = each((390, 800, true), (844, 390, true), (1000, 600, false))
  tab = open_at(button, width, height, is_touch)
  spot = middle_of(tab, button.label)
  before = state(tab)
  press_at(tab, spot, is_touch)
  wait(200ms)
  once = state(tab)
  expect once != before
  if is_touch {
    press_at(tab, spot + Vector(4.0, -3.0), is_touch)
  } else {
    tab.pointer_down()
    point_at_spot(tab, spot + Vector(-5.0, 2.0))
    tab.pointer_up()
  }

  expect state(tab) == once
}

test "a second press does nothing, though it's held past the half second" {
  set_time_limit(2m)
  is_touch = each(true, false)
  tab = open_at(:new_block, 390, 800, is_touch)
  spot = middle_of(tab, "Try a new block")
  press_at(tab, spot, is_touch)
  wait(400ms)
  slider = tab.bounding_box("Spin")
  if is_touch {
    tab.finger_down("Spin", spot.x - slider.x, spot.y - slider.y)
  } else {
    tab.pointer_down()
  }

  wait(200ms)
  if is_touch { tab.finger_up() } else { tab.pointer_up() }
  expect tab.value("Spin") == "20"
}

test "quick presses all count on a button that stays put, and on its neighbor" {
  is_touch = each(true, false)
  tab = open_game(is_touch: is_touch)
  spot = middle_of(tab, css("#step-20"))
  for (across, dressed) in [(0.0, 1), (0.0, 0), (0.0, 1), (25.0, 2)] {
    press_at(tab, spot + Vector(across, 0.0), is_touch)
    expect steps_with(tab, "straw").size == dressed
    wait(100ms)
  }
}

test "the keyboard still works after a press has been dropped" {
  set_time_limit(2m)
  tab = open_at(:new_block, 390, 800, is_touch: false)
  spot = middle_of(tab, "Try a new block")
  for _ in 0..2 { press_at(tab, spot, is_touch: false) }
  tab.press_in("Tip it down", "enter")
  expect tab.is_visible("Skip to the bottom") and tab.value("Spin") == "20"
}

test "a double tap outside the help shuts it, and leaves the slider that was behind" {
  tab = open_game(is_touch: true)
  spot = middle_of(tab, "Spin") + Vector(50.0, 0.0)
  tab.click("How to play")
  for _ in 0..2 {
    wait(200ms)
    press_at(tab, spot, is_touch: true)
  }

  expect tab.count(css("dialog[open]")) == 0 and tab.value("Spin") == "20"
}

test "a double click uses up only one descent" {
  tab = open_game()
  tab.double_click("Tip it down")
  tab.click("Skip to the bottom")
  expect tab.is_visible("Descent 2 of 3")
}

test "a double tap on a phone that's held sideways tips once, and shows the descent" {
  tab = open_game(844, 390, is_touch: true)
  tab.hover("Tip it down")
  expect not shows_whole_picture(tab, 390)
  spot = middle_of(tab, "Tip it down")
  for _ in 0..2 {
    press_at(tab, spot, is_touch: true)
    wait(200ms)
  }

  expect shows_whole_picture(tab, 390)
  expect text_of(tab, ".caption, .corner") == "Descent 1 of 3 | Skip to the bottom"
  expect tab.attribute("Slow", "aria-pressed") == "false"
  expect text_of(tab, ".reading") == "-20° | 3.5 m/s | 20 rpm"
}

test "a double tap on a phone gives a new block and leaves the spin, which a later tap moves" {
  set_time_limit(2m)
  tab = open_game(390, 800, is_touch: true)
  throw_all(tab, fine_wheel)
  spot = middle_of(tab, "Try a new block")
  press_at(tab, spot, is_touch: true)
  wait(200ms)
  press_at(tab, spot, is_touch: true)
  expect text_of(tab, "#weight") == "1,166 kg"
  expect text_of(tab, ".reading") == "-50° | 0.7 m/s | 115 rpm"
  wait(1s)
  press_at(tab, spot, is_touch: true)
  expect text_of(tab, ".reading") == "-50° | 0.7 m/s | -73 rpm"
}

test "a double press on Set up again does no more, though it scrolls a control under the finger" {
  set_time_limit(2m)
  is_touch = each(true, false)
  (button, down, control) = each((first_button, 28.0, "Spin"), (second_button, 8.0, "Tip it down"))
  tab = open_game(390, 800, is_touch: true)
  for _ in 0..2 { tip_dressed(tab) }
  tab.scroll_by(css("#total"), 0.0, 3000.0)
  box = tab.bounding_box(button)
  spot = Vector(box.x + 60.0, box.y + down)
  press_at(tab, spot, is_touch)
  finger = BoundingBox { x: spot.x, y: spot.y, width: 1.0, height: 1.0 }
  expect tab.bounding_box(control).overlaps(finger)
  wait(200ms)
  press_at(tab, spot + Vector(6.0, -4.0), is_touch)
  expect tab.is_enabled("Tip it down") and has_first_setup(tab)

  // A later press there is meant.
  wait(600ms)
  press_at(tab, spot, is_touch)
  expect if control == "Spin" { tab.value("Spin") != "20" } else { tab.is_disabled("Tip it down") }
}

test "a double click that slips a pixel leaves the throw, as the picture sweeps back to the loft" {
  set_time_limit(2m)
  button = each("Skip to the bottom", "Leave the replay")
  tab = open_game(1366, 768)
  tab.click("Tip it down")
  wait(4s)
  if button == "Leave the replay" {
    tab.press("s")
    tab.click("Show chip 12")
    wait(3s)
  }

  tab.set_frame_rate(30)
  spot = middle_of(tab, button)
  tab.click(button)
  wait(100ms)
  drag(tab, spot, 80ms, Vector(1.0, 0.0))
  expect text_of(tab, ".reading") == "-20° | 3.5 m/s | 20 rpm"
}
