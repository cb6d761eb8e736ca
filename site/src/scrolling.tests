// Each of the controls that bring the picture into view.
import test_tabs { BrowserTab, css, wait }
import ./descents { first_button, has_first_setup, tip_dressed }
import ./playing { open_game, pixel_of, shows_whole_picture, text_of, throw_and_skip }
import ./rules/throw { start }
import ./rules/vector { Vector }

with test_tabs

test "tipping doesn't scroll a page that shows the whole picture" {
  tab = open_game(1366, 768)
  tab.click("Tip it down")
  wait(400ms)
  expect tab.bounding_box(css("main")).y == 0.0
}

test "tipping shows the whole picture on any screen, and scrolls only if it has to" {
  set_time_limit(2m)
  (width, height) = each((320, 568), (390, 800), (844, 390), (915, 300), (1000, 600), (1366, 768))
  tab = open_game(width, height)

  // The key works from anywhere on the page, and the button from wherever it can be seen.
  scroll = each(0.0, 60.0, 3000.0, none)
  if scroll is some(pixels) {
    tab.scroll_by(css("h1"), 0.0, pixels)
  } else {
    tab.hover("Tip it down")
  }

  (was_whole, top) = (shows_whole_picture(tab, height), tab.bounding_box(css("main")).y)
  if scroll is none { tab.click("Tip it down") } else { tab.press("t") }
  wait(400ms)
  expect tab.is_visible("Skip to the bottom") and shows_whole_picture(tab, height)
  expect (tab.bounding_box(css("main")).y == top) == was_whole
}

test "a tap on a chip's row brings the whole picture into view, at that chip's break" {
  set_time_limit(2m)
  tab = open_game(390, 800, is_touch: true)
  throw_and_skip(tab, -20, 35, 20)
  tab.scroll_by(css("#total"), 0.0, 3000.0)
  picture = tab.bounding_box(css("#tower"))
  expect picture.y + picture.height < 0.0
  tab.tap("Show chip 1")
  expect shows_whole_picture(tab, 800)
  expect text_of(tab, ".caption, #weight") == "Replay: Descent 1 of 3 | 1,122 kg"
}

// Whether all that's within a meter of the hoist's hook is in a window that's 800 pixels high.
fn shows_stone(tab: BrowserTab) -> Bool {
  top = tab.bounding_box(css("#tower")).y
  [-1.0, 1.0].all(down => 0.0 <= top + pixel_of(tab, start + Vector(0.0, down)).y <= 800.0)
}

test "a tap on Set up again brings the hanging stone into view" {
  set_time_limit(2m)
  tab = open_game(390, 800, is_touch: true)
  tip_dressed(tab)
  tab.scroll_by(css("#total"), 0.0, 3000.0)
  expect not shows_stone(tab)
  tab.tap(first_button)
  expect shows_stone(tab) and has_first_setup(tab)
}
