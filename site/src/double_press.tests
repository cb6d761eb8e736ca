import test_tabs { BrowserTab, css, wait }
import ./playing {
  middle_of, open_game, point_at_spot, press_at, save_elsewhere, save_of, steps_with,
}
import ./rules/helpers { toss }

with test_tabs

// Each button that moves or replaces what's under the finger, and what's pressed to get to it.
table Button    | label: Str                | after: Str {
  tip           | "Tip it down"             | ""
  skip          | "Skip to the bottom"      | "Tip it down"
  show          | "Show chip 9"             | ""
  leave         | "Leave the replay"        | "Show chip 9"
  set_up        | "Set up again: descent 1" | ""
  scrap         | "Scrap this block"        | ""
  scrap_it      | "Scrap it"                | "Scrap this block"
  keep_it       | "Keep it"                 | "Scrap this block"
  help          | "How to play"             | ""
  back_to_work  | "Back to work"            | "How to play"
  new_block     | "Try a new block"         | ""
  next_customer | "Next customer"           | ""
}

// The Miller's block is under way, unless the button needs it finished. The Duchess's is finished,
// so her "Next customer" comes up where his was.
fn open_at(button: Button, width: Int, height: Int, is_touch: Bool) -> BrowserTab {
  descents = if button is :new_block | :next_customer { 3 } else { 1 }
  throws = List.filled(3, toss(-20, 35, 20))
  tab = open_game(width, height, is_touch: is_touch)
  save_elsewhere(tab, save_of([(:miller, throws[..descents], 0), (:duchess, throws, 0)]))
  if not button.after.is_empty() { tab.click(button.after) }
  wait(600ms)
  tab.hover(button.label)
  tab
}

// All that the page shows, with its sliders' values and how far it has scrolled.
fn state(tab: BrowserTab) -> (Text, F64) { (tab.screen(), tab.bounding_box(css("main")).y) }

test "the second half of a double press does nothing, whatever the first has put under it" {
  set_time_limit(2m)
  button = Button.all[each(0..Button.all.size)]
  (width, height, is_touch) = each((390, 800, true), (844, 390, true), (1000, 600, false))
  tab = open_at(button, width, height, is_touch)
  spot = middle_of(tab, button.label)
  before = state(tab)
  press_at(tab, spot, is_touch)
  wait(200ms)
  once = state(tab)
  expect once != before
  if is_touch {
    press_at(tab, spot + Vector(4.0, -3.0), is_touch)
  } else {
    tab.pointer_down()
    point_at_spot(tab, spot + Vector(-5.0, 2.0))
    tab.pointer_up()
  }

  expect state(tab) == once
}

test "a second press does nothing, though it's held past the half second" {
  set_time_limit(2m)
  is_touch = each(true, false)
  tab = open_at(:new_block, 390, 800, is_touch)
  spot = middle_of(tab, "Try a new block")
  press_at(tab, spot, is_touch)
  wait(400ms)
  slider = tab.bounding_box("Spin")
  if is_touch {
    tab.finger_down("Spin", spot.x - slider.x, spot.y - slider.y)
  } else {
    tab.pointer_down()
  }

  wait(200ms)
  if is_touch { tab.finger_up() } else { tab.pointer_up() }
  expect tab.value("Spin") == "20"
}

test "quick presses all count on a button that stays put, and on its neighbor" {
  is_touch = each(true, false)
  tab = open_game(is_touch: is_touch)
  spot = middle_of(tab, css("#step-20"))
  for (across, dressed) in [(0.0, 1), (0.0, 0), (0.0, 1), (25.0, 2)] {
    press_at(tab, spot + Vector(across, 0.0), is_touch)
    expect steps_with(tab, "straw").size == dressed
    wait(100ms)
  }
}

test "the keyboard still works after a press has been dropped" {
  set_time_limit(2m)
  tab = open_at(:new_block, 390, 800, is_touch: false)
  spot = middle_of(tab, "Try a new block")
  for _ in 0..2 { press_at(tab, spot, is_touch: false) }
  tab.press_in("Tip it down", "enter")
  expect tab.is_visible("Skip to the bottom") and tab.value("Spin") == "20"
}

test "a double tap outside the help shuts it, and leaves the slider that was behind" {
  tab = open_game(is_touch: true)
  spot = middle_of(tab, "Spin") + Vector(50.0, 0.0)
  tab.click("How to play")
  for _ in 0..2 {
    wait(200ms)
    press_at(tab, spot, is_touch: true)
  }

  expect tab.count(css("dialog[open]")) == 0 and tab.value("Spin") == "20"
}
