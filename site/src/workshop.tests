import test_tabs { css, wait }
import ./playing { aim, choose, open_game, text_of, throw_all, throw_and_skip }
import ./rules/helpers { fine_wheel, winning_throws }

with test_tabs

test "a last descent that's interrupted still counts, and its stars wait for the verdict" {
  set_time_limit(2m)
  tab = open_game()
  throw_all(tab, fine_wheel[..2])
  last = fine_wheel[2]
  aim(tab, last.tilt, last.speed, last.spin)
  tab.click("Tip it down")
  wait(1s)
  choose(tab, "Giant")
  expect tab.texts(css(".earned")).all(stars => stars == "☆☆☆") and tab.is_enabled("Tip it down")
  choose(tab, "Miller")
  expect tab.is_visible("Sold!") and tab.texts(css(".earned"))[..2] == ["★★★", "☆☆☆"]
}

test "scrapping a block asks first" {
  set_time_limit(2m)
  tab = open_game()
  throw_and_skip(tab, 120, 49, -35)
  tab.click("Scrap this block")
  tab.click("Keep it")
  expect text_of(tab, "li strong") == "120°, 4.9 m/s, -35 rpm"
  tab.click("Scrap this block")
  tab.click("Scrap it")
  tab.reload()
  expect text_of(tab, ".caption, #weight") == "Descent 1 of 3 | 1,166 kg"
}

test "the next customer after the last is the first, with the opening throw" {
  set_time_limit(2m)
  tab = open_game(1366, 768)
  choose(tab, "Admiral")
  throw_all(tab, winning_throws(:admiral))
  expect text_of(tab, "#total").starts_with("5 chips,")
  expect text_of(tab, "#likeness, #weight, .stars") == "85% | 640 kg | ★★★"
  expect text_of(tab, ".verdict q") == "Splendid! The fleet is going nowhere."
  tab.click("Next customer")
  expect text_of(tab, ".caption, hgroup h2") == "Descent 1 of 3 | The Miller wants a wheel"
  expect text_of(tab, ".reading") == "-20° | 3.5 m/s | 20 rpm"
  expect tab.texts(css(".earned"))[5] == "★★★"
}
