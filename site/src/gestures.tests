import test_tabs { BrowserTab, css }
import ./playing { open_game, pixel_of, steps_with, text_of }

with test_tabs

fn point(tab: BrowserTab, x: F64, y: F64) {
  pixel = pixel_of(tab, start + Vector(x, y))
  tab.point_at(css("#tower"), pixel.x, pixel.y)
}

test "dragging turns the stone or sets its speed, until the button is let go" {
  tab = open_game()
  tab.type("Angle", "120")
  point(tab, 0.5, 0.0)
  tab.pointer_down()
  point(tab, 0.0, 2.0)
  tab.pointer_up()
  point(tab, 2.0, 0.0)
  expect text_of(tab, ".reading") == "-150° | 3.5 m/s | 20 rpm"
  tab.pointer_down()
  point(tab, 2.9, 0.3)
  tab.pointer_up()
  expect text_of(tab, ".reading") == "-150° | 5.5 m/s | 20 rpm"
}

test "a second finger is ignored, and a touch that's interrupted changes nothing" {
  tab = open_game()
  tab.finger_down(css("#tower"), 600.0, 300.0)
  tab.finger_down(css("#tower"), 700.0, 400.0, finger: 2)
  tab.finger_move(css("#tower"), 100.0, 300.0)
  tab.finger_move(css("#tower"), 800.0, 400.0, finger: 2)
  expect tab.value("Speed") == "0"
  tab.cancel_touch()
  expect tab.value("Speed") == "35"
}

test "a drag that outlasts a descent doesn't bring its dressing back" {
  tab = open_game()
  tab.click("Step 9, bare")
  point(tab, 2.0, 0.0)
  tab.pointer_down()
  tab.press("t")
  tab.press("s")
  point(tab, 2.9, 0.0)
  expect tab.value("Speed") == "55" and steps_with(tab, "straw") == []
}
