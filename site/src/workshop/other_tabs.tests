// Tabs that share a save, whether they hear of each change or sleep through it.
import test_tabs { css, wait }
import ../playing {
  choose, lay, open_game, save_elsewhere, save_of, steps_with, text_of, throw_all, throw_and_skip,
}
import ../rules/helpers { dressed, fine_wheel, steps, toss }

with test_tabs

test "two tabs that work on different orders keep both" {
  set_time_limit(2m)
  (first, second) = (open_game(), open_game())
  choose(second, "Giant")
  first.click("Tip it down")
  second.click("Tip it down")
  first.reload()
  for customer in ["Miller", "Giant"] {
    choose(first, customer)
    expect first.is_visible("Descent 2 of 3")
  }
}

test "a tab that was left open doesn't throw away the descents made in another" {
  set_time_limit(2m)
  (forgotten, tab) = (open_game(), open_game())
  throw_all(tab, fine_wheel[..2])
  throw_all(forgotten, fine_wheel[2..])
  tab.reload()
  expect text_of(tab, "li strong")
    == "120°, 4.9 m/s, -35 rpm | 55°, 0.1 m/s, -105 rpm | -50°, 0.7 m/s, 115 rpm"
}

test "a tab that slept through another's descent shows it, in place of tipping or scrapping" {
  set_time_limit(2m)
  tab = open_game()
  is_scrapping = each(false, true)
  if is_scrapping { throw_and_skip(tab, 0, 10, 0) }
  save_elsewhere(tab, save_of([(:miller, [toss(120, 49, -35)], 0)]), is_heard: false)
  tab.click(if is_scrapping { "Scrap this block" } else { "Tip it down" })
  if is_scrapping { tab.click("Scrap it") }
  expect text_of(tab, ".caption, li strong") == "Descent 2 of 3 | 120°, 4.9 m/s, -35 rpm"
  tab.reload()
  expect text_of(tab, ".caption, li strong") == "Descent 2 of 3 | 120°, 4.9 m/s, -35 rpm"
}

test "two tabs that have each laid every plate can't both spend them" {
  set_time_limit(2m)
  (first, second) = (open_game(), open_game())
  lay(first, "Iron", steps(1, 6))
  lay(second, "Iron", steps(7, 12))
  first.click("Tip it down")
  wait(400ms)
  expect steps_with(second, "iron") == []
  expect text_of(second, "#stock") == "48 bales and 0 plates left"
  second.click("Replay")
  expect steps_with(second, "iron") == steps(1, 6)
}

test "a tab that slept while the plates were spent can't spend them again" {
  set_time_limit(2m)
  tab = open_game()
  lay(tab, "Iron", [9])
  throw = dressed(toss(-20, 35, 20), iron: steps(1, 6))
  save_elsewhere(tab, save_of([(:miller, [throw], 0)]), is_heard: false)
  tab.click("Tip it down")
  expect text_of(tab, ".caption, #stock") == "Descent 2 of 3 | 48 bales and 0 plates left"
  expect steps_with(tab, "iron") == []
}

test "a tab that slept through a descent shows it on going to that customer" {
  set_time_limit(2m)
  tab = open_game()
  save_elsewhere(tab, save_of([(:giant, [toss(120, 49, -35)], 0)]), is_heard: false)
  choose(tab, "Giant")
  expect text_of(tab, "li strong") == "120°, 4.9 m/s, -35 rpm"
}

test "a descent plays on through another tab's work on a different order" {
  set_time_limit(2m)
  tab = open_game()
  save_elsewhere(tab, save_of([(:giant, [toss(120, 49, -35)], 0)]), is_heard: false)
  tab.click("Tip it down")
  choose(open_game(), "Abbot")
  tab.click("Skip to the bottom")
  expect text_of(tab, "li strong") == "-20°, 3.5 m/s, 20 rpm"
  choose(tab, "Giant")
  expect text_of(tab, "li strong") == "120°, 4.9 m/s, -35 rpm"
}

test "a tab that's replaying follows when another scraps the block" {
  set_time_limit(2m)
  (watcher, tab) = (open_game(), open_game())
  throw_and_skip(tab, 120, 49, -35)
  watcher.click("Replay")
  tab.click("Scrap this block")
  tab.click("Scrap it")
  wait(400ms)
  expect text_of(watcher, ".caption, #weight") == "Descent 1 of 3 | 1,166 kg"
}

test "a verdict that takes another's place has its stars booked" {
  set_time_limit(2m)
  tab = open_game()
  save_elsewhere(tab, save_of([(:miller, [toss(0, 60, 120); 3], 0)]))
  expect text_of(tab, ".stars") == "☆☆☆"
  save_elsewhere(tab, save_of([(:miller, fine_wheel, 0)]))
  expect tab.texts(css(".earned"))[0] == "★★★"
}
