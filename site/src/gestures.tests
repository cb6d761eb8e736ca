import test_tabs { BrowserTab, becomes_true, css, wait }
import ./playing {
  aim, choose, drag, open_game, pixel_of, point_at_spot, steps_with, text_of, throw_all,
}
import ./rules/helpers { fine_wheel }

with test_tabs

fn point(tab: BrowserTab, x: F64, y: F64) {
  pixel = pixel_of(tab, start + Vector(x, y))
  tab.point_at(css("#tower"), pixel.x, pixel.y)
}

test "dragging turns the stone or sets its speed, until the button is let go" {
  tab = open_game()
  tab.type("Angle", "120")
  point(tab, 0.5, 0.0)
  tab.pointer_down()
  point(tab, 0.0, 2.0)
  tab.pointer_up()
  point(tab, 2.0, 0.0)
  expect text_of(tab, ".reading") == "-150° | 3.5 m/s | 20 rpm"
  tab.pointer_down()
  point(tab, 2.9, 0.3)
  tab.pointer_up()
  expect text_of(tab, ".reading") == "-150° | 5.5 m/s | 20 rpm"
}

test "a second finger is ignored, and a touch that's interrupted changes nothing" {
  tab = open_game()
  tab.finger_down(css("#tower"), 600.0, 300.0)
  tab.finger_down(css("#tower"), 700.0, 400.0, finger: 2)
  tab.finger_move(css("#tower"), 100.0, 300.0)
  tab.finger_move(css("#tower"), 800.0, 400.0, finger: 2)
  expect tab.value("Speed") == "0"
  tab.cancel_touch()
  expect tab.value("Speed") == "35"
}

test "a drag that outlasts a descent doesn't bring its dressing back" {
  tab = open_game()
  tab.click("Step 9, bare")
  point(tab, 2.0, 0.0)
  tab.pointer_down()
  tab.press("t")
  tab.press("s")
  point(tab, 2.9, 0.0)
  expect tab.value("Speed") == "55" and steps_with(tab, "straw") == []
}

test "a drag just after a descent sets the speed that it would later" {
  set_time_limit(2m)
  tab = open_game(1366, 768)
  tab.click("Tip it down")
  wait(6s)
  tab.click("Skip to the bottom")
  wait(each(4s, 300ms))
  picture = tab.bounding_box(css("#tower"))
  drag(tab, Vector(picture.x + 700.0, picture.y + 300.0), 200ms, Vector(20.0, 0.0))
  expect text_of(tab, ".reading") == "-20° | 4.1 m/s | 20 rpm"
}

// Each of these sends the picture sweeping back to the loft.
type Return = skip | leave_replay | descent_ends | new_block | other_customer

fn return_to_loft(tab: BrowserTab, way: Return) {
  if way == :new_block { throw_all(tab, fine_wheel) } else { tab.press("t") }
  wait(2s)
  match way {
    :skip => tab.press("s")
    :leave_replay => {
      tab.press("s")
      tab.type("Moment in the replay", "1500")
      wait(1s)
      tab.press("s")
    }
    :descent_ends => expect becomes_true(20s, () => tab.is_enabled("Angle"))
    :new_block => tab.click("Try a new block")
    :other_customer => choose(tab, "Giant")
  }
}

test "a drag does what it would once the picture is still, whatever set that moving" {
  set_time_limit(2m)
  tab = open_game()
  return_to_loft(tab, Return.all[each(0..Return.all.size)])
  picture = tab.bounding_box(css("#tower"))

  // The first of these turns the stone, and the second sets its speed.
  spot = Vector(picture.x, picture.y) + pixel_of(tab, start + Vector(each(0.5, 2.0), 0.0))
  throws = [0s, 3s].map(pause => {
    aim(tab, -20, 35, 20)
    wait(pause)
    drag(tab, spot, 200ms, Vector(25.0, 30.0))
    text_of(tab, ".reading")
  })

  expect throws[0] == throws[1] and throws[0] != "-20° | 3.5 m/s | 20 rpm"
}

test "a pointer that's held still leaves the throw, however the picture moves under it" {
  set_time_limit(2m)
  tab = open_game(1280, 600)
  picture = tab.bounding_box(css("#tower"))
  spot = Vector(picture.x, picture.y) + pixel_of(tab, start + Vector(each(0.5, 2.0), 0.0))
  point_at_spot(tab, spot)
  tab.pointer_down()
  match each("scroll", "resize") {
    "scroll" => tab.press("pagedown")
    else => tab.resize(1100, 800)
  }

  wait(1s)
  expect tab.bounding_box(css("#tower")) != picture
  point_at_spot(tab, spot + Vector(0.0, 9.0))
  point_at_spot(tab, spot)
  tab.pointer_up()
  expect text_of(tab, ".reading") == "-20° | 3.5 m/s | 20 rpm"
}

test "a drag stops at the top speed, and is still measured from the press when it comes back" {
  tab = open_game(1366, 768)
  tab.point_at(css("#tower"), 600.0, 300.0)
  tab.pointer_down()
  tab.point_at(css("#tower"), 900.0, 300.0)
  expect text_of(tab, ".reading") == "-20° | 6.0 m/s | 20 rpm"
  tab.point_at(css("#tower"), 620.0, 300.0)
  tab.pointer_up()
  expect text_of(tab, ".reading") == "-20° | 4.1 m/s | 20 rpm"
}
