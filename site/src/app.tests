import test_tabs { css }
import ./playing { choose, open_game, text_of, throw_and_skip }

with test_tabs

test "the page fits a phone" {
  set_time_limit(2m)
  tab = open_game()
  tab.resize(360, 740)
  tab.click("How to play")
  expect tab.texts(css("dialog p")).size == 6 and tab.has_text(css("dialog"), "“Set up again”")
  expect tab.bounding_box(css("dialog h2")).y > 0.0
  tab.click("Back to work")
  for _ in 0..3 {
    throw_and_skip(tab, 30, 40, 20)
    expect not tab.overflows_horizontally(css("html"))
  }
}

test "random play doesn't break the page" {
  set_time_limit(3m)
  open_game().run_random_steps(40)
}

test "a phone shows all six customers, and has the order by the sliders" {
  tab = open_game()
  expect not tab.is_visible(css("#wanted"))
  tab.resize(each(320, 390), 740)
  width = tab.bounding_box(css("html")).width
  names = tab.bounding_boxes(css(".customer"))
  expect names.size == 6 and names.all(name => name.x >= 0.0 and name.x + name.width <= width)
  for at in 1..6 { expect not names[at].overlaps(names[at - 1]) }
  choose(tab, "Abbot")
  expect text_of(tab, "#wanted") == "Wanted: an egg of at least 850 kg"
  expect 0.0 < tab.bounding_box("Spin").y - tab.bounding_box(css("#wanted")).y < 200.0
}
