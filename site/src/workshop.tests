import json
import test_tabs { BrowserTab, css, wait }
import ./playing { choose, lay, open_game, save_elsewhere, save_of, steps_with, text_of, throw_all, throw_and_skip }
import ./rules/helpers { dressed, fine_wheel, steps, toss, winning_throws }

with test_tabs

test "a block outlasts a reload, and a visit to another customer" {
  set_time_limit(2m)
  tab = open_game()
  choose(tab, "Duchess")
  throw_and_skip(tab, -175, 49, -65)
  before = text_of(tab, ".caption, hgroup h2, #likeness, #weight, #total")
  tab.reload()
  expect text_of(tab, ".caption, hgroup h2, #likeness, #weight, #total") == before
  choose(tab, "Giant")
  expect text_of(tab, ".caption, hgroup h2, #total")
    == "Descent 1 of 3 | The Giant wants a wedge | 0 chips, 0.0 kg"
  choose(tab, "Duchess")
  expect text_of(tab, ".caption, hgroup h2, #likeness, #weight, #total") == before
}

test "a last descent that's interrupted still counts, and its stars wait for the verdict" {
  set_time_limit(2m)
  tab = open_game()
  throw_all(tab, fine_wheel[..2])
  last = fine_wheel[2]
  playing.aim(tab, last.tilt, last.speed, last.spin)
  tab.click("Tip it down")
  wait(1s)
  choose(tab, "Giant")
  expect tab.texts(css(".earned")).all(stars => stars == "☆☆☆") and tab.is_enabled("Tip it down")
  choose(tab, "Miller")
  expect tab.is_visible("Sold!") and tab.texts(css(".earned"))[..2] == ["★★★", "☆☆☆"]
}

test "a worse block doesn't take stars away" {
  set_time_limit(2m)
  tab = open_game()
  throw_all(tab, fine_wheel)
  tab.click("Try a new block")
  for _ in 0..3 { throw_and_skip(tab, 0, 60, 120) }
  expect text_of(tab, ".stars") == "☆☆☆"
  tab.click("Next customer")
  tab.reload()
  expect tab.is_visible("The Duchess wants an egg")
  expect tab.texts(css(".earned"))[..2] == ["★★★", "☆☆☆"]
}

test "scrapping a block asks first" {
  set_time_limit(2m)
  tab = open_game()
  throw_and_skip(tab, 120, 49, -35)
  tab.click("Scrap this block")
  tab.click("Keep it")
  expect text_of(tab, "li strong") == "120°, 4.9 m/s, -35 rpm"
  tab.click("Scrap this block")
  tab.click("Scrap it")
  tab.reload()
  expect text_of(tab, ".caption, #weight") == "Descent 1 of 3 | 1,166 kg"
}

test "two tabs that work on different orders keep both" {
  set_time_limit(2m)
  (first, second) = (open_game(), open_game())
  choose(second, "Giant")
  first.click("Tip it down")
  second.click("Tip it down")
  first.reload()
  for customer in ["Miller", "Giant"] {
    choose(first, customer)
    expect first.is_visible("Descent 2 of 3")
  }
}

test "a tab that was left open doesn't throw away the descents made in another" {
  set_time_limit(2m)
  (forgotten, tab) = (open_game(), open_game())
  throw_all(tab, fine_wheel[..2])
  throw_all(forgotten, fine_wheel[2..])
  tab.reload()
  expect text_of(tab, "li strong")
    == "120°, 4.9 m/s, -35 rpm | 55°, 0.1 m/s, -105 rpm | -50°, 0.7 m/s, 115 rpm"
}

test "a tab that slept through another's descent shows it, in place of tipping or scrapping" {
  set_time_limit(2m)
  tab = open_game()
  is_scrapping = each(false, true)
  if is_scrapping { throw_and_skip(tab, 0, 10, 0) }
  save_elsewhere(tab, save_of([(:miller, [toss(120, 49, -35)], 0)]), is_heard: false)
  tab.click(if is_scrapping { "Scrap this block" } else { "Tip it down" })
  if is_scrapping { tab.click("Scrap it") }
  expect text_of(tab, ".caption, li strong") == "Descent 2 of 3 | 120°, 4.9 m/s, -35 rpm"
  tab.reload()
  expect text_of(tab, ".caption, li strong") == "Descent 2 of 3 | 120°, 4.9 m/s, -35 rpm"
}

test "two tabs that have each laid every plate can't both spend them" {
  set_time_limit(2m)
  (first, second) = (open_game(), open_game())
  lay(first, "Iron", steps(1, 6))
  lay(second, "Iron", steps(7, 12))
  first.click("Tip it down")
  wait(400ms)
  expect steps_with(second, "iron") == []
  expect text_of(second, "#stock") == "48 bales and 0 plates left"
  second.click("Replay")
  expect steps_with(second, "iron") == steps(1, 6)
}

test "a tab that slept while the plates were spent can't spend them again" {
  set_time_limit(2m)
  tab = open_game()
  lay(tab, "Iron", [9])
  throw = dressed(toss(-20, 35, 20), iron: steps(1, 6))
  save_elsewhere(tab, save_of([(:miller, [throw], 0)]), is_heard: false)
  tab.click("Tip it down")
  expect text_of(tab, ".caption, #stock") == "Descent 2 of 3 | 48 bales and 0 plates left"
  expect steps_with(tab, "iron") == []
}

test "a tab that slept through a descent shows it on going to that customer" {
  set_time_limit(2m)
  tab = open_game()
  save_elsewhere(tab, save_of([(:giant, [toss(120, 49, -35)], 0)]), is_heard: false)
  choose(tab, "Giant")
  expect text_of(tab, "li strong") == "120°, 4.9 m/s, -35 rpm"
}

test "a descent plays on through another tab's work on a different order" {
  set_time_limit(2m)
  tab = open_game()
  save_elsewhere(tab, save_of([(:giant, [toss(120, 49, -35)], 0)]), is_heard: false)
  tab.click("Tip it down")
  choose(open_game(), "Abbot")
  tab.click("Skip to the bottom")
  expect text_of(tab, "li strong") == "-20°, 3.5 m/s, 20 rpm"
  choose(tab, "Giant")
  expect text_of(tab, "li strong") == "120°, 4.9 m/s, -35 rpm"
}

test "a tab that's replaying follows when another scraps the block" {
  set_time_limit(2m)
  (watcher, tab) = (open_game(), open_game())
  throw_and_skip(tab, 120, 49, -35)
  watcher.click("Replay")
  tab.click("Scrap this block")
  tab.click("Scrap it")
  wait(400ms)
  expect text_of(watcher, ".caption, #weight") == "Descent 1 of 3 | 1,166 kg"
}

test "a block can be finished though the browser has no room to save it" {
  set_time_limit(2m)
  tab = open_game()
  throw_all(tab, fine_wheel[..1])
  tab.set_storage_full(true)
  throw_all(tab, fine_wheel[1..])
  expect text_of(tab, ".stars") == "★★★"
}

test "a verdict that takes another's place has its stars booked" {
  set_time_limit(2m)
  tab = open_game()
  save_elsewhere(tab, save_of([(:miller, [toss(0, 60, 120); 3], 0)]))
  expect text_of(tab, ".stars") == "☆☆☆"
  save_elsewhere(tab, save_of([(:miller, fine_wheel, 0)]))
  expect tab.texts(css(".earned"))[0] == "★★★"
}

test "a save that makes no sense gives a fresh game, and the page says so" {
  (save, notice) = each(
    (
      `{"jobs":{"miller":{"throws":[{"speed":9000}]}}}`,
      "The Miller's saved block couldn't be read",
    ),
    (`{"jobs":{"miller":{"thr`, "Your saved game couldn't be read"),
  )
  tab = open_game()
  expect text_of(tab, "#damage") == ""
  save_elsewhere(tab, save)
  tab.reload()
  expect text_of(tab, ".caption, #weight") == "Descent 1 of 3 | 1,166 kg"
  expect text_of(tab, "#damage").starts_with(notice)
}

// The Miller has a finished wheel, and the Giant has two stars and a throw that's written this way.
fn with_giants_throw(written: Str) -> Text {
  save = save_of([(:miller, fine_wheel, 3), (:giant, [toss(0, 0, 0)], 2)])
  save.replace(json.encode(toss(0, 0, 0)), written)
}

const too_fast = `{"tilt":0,"speed":61,"spin":0}`

fn has_wheel_and_stars(tab: BrowserTab) -> Bool {
  text_of(tab, "#likeness, #weight, .stars") == "85% | 739 kg | ★★★"
    and text_of(tab, "#total").starts_with("37 chips,")
    and tab.texts(css(".earned"))[..3] == ["★★★", "☆☆☆", "★★☆"]
}

test "a throw that can't be read costs only its own block, and the page says whose" {
  set_time_limit(2m)
  over_stock = json.encode(dressed(toss(0, 60, 0), iron: steps(1, 7)))
  tab = open_game()
  save_elsewhere(tab, with_giants_throw(each(too_fast, over_stock)))
  tab.reload()
  expect has_wheel_and_stars(tab)
  expect text_of(tab, "#damage")
    == "The Giant's saved block couldn't be read, so it was replaced with a fresh one."
  choose(tab, "Giant")
  expect text_of(tab, ".caption, #total") == "Descent 1 of 3 | 0 chips, 0.0 kg"

  tab.click("Tip it down")
  tab.reload()
  expect text_of(tab, "hgroup h2, li strong") == "The Giant wants a wedge | -20°, 3.5 m/s, 20 rpm"
  choose(tab, "Miller")
  expect has_wheel_and_stars(tab) and text_of(tab, "#damage") == ""
}

test "damage that's done while the page is open is told too, until it's dismissed" {
  set_time_limit(2m)
  tab = open_game()
  save_elsewhere(tab, with_giants_throw(too_fast), is_heard: each(true, false))
  choose(tab, "Abbot")
  expect text_of(tab, "#damage").starts_with("The Giant's saved block")
  tab.click("Dismiss")
  choose(open_game(), "Carter")
  choose(tab, "Giant")
  expect text_of(tab, "#damage") == ""
}

test "a tab that's open when the whole save is spoiled loses nothing, and saves it again" {
  set_time_limit(2m)
  tab = open_game()
  throw_and_skip(tab, 120, 49, -35)
  save_elsewhere(tab, "[", is_heard: each(true, false))
  tab.click("Tip it down")
  expect text_of(tab, "#damage") == ""
  tab.reload()
  expect text_of(tab, "#damage, .caption") == "Descent 3 of 3"
}

test "stars that can't be read don't cost the block" {
  set_time_limit(2m)
  tab = open_game()
  save_elsewhere(tab, with_giants_throw(`{"speed":60}`).replace(`stars":2`, `stars":9`))
  tab.reload()
  expect text_of(tab, "#damage") == "The Giant's best stars couldn't be read, so they were lost."
  choose(tab, "Giant")
  expect text_of(tab, "li strong") == "0°, 6.0 m/s, 0 rpm"
}

test "a save from before there was dressing opens with the same stone and stars" {
  set_time_limit(2m)
  tab = open_game()
  throws = [
    `{"tilt":-117,"speed":4,"spin":55}`,
    `{"tilt":-143,"speed":4,"spin":52}`,
    `{"tilt":83,"speed":9,"spin":-102}`,
  ]
  save = `{"open":"giant","jobs":{"giant":{"throws":[THROWS],"best_stars":2}}}`
  save_elsewhere(tab, save.replace("THROWS", throws.join(",")))
  tab.reload()
  expect text_of(tab, "#likeness, #weight, .stars") == "72% | 828 kg | ★★☆"
  expect text_of(tab, "#total").starts_with("3 chips,")
  expect tab.count(css("li")) == 3 and tab.count(css(".covers")) == 0
}

test "the next customer after the last is the first, with the opening throw" {
  set_time_limit(2m)
  tab = open_game(1366, 768)
  choose(tab, "Admiral")
  throw_all(tab, winning_throws(:admiral))
  expect text_of(tab, "#total").starts_with("5 chips,")
  expect text_of(tab, "#likeness, #weight, .stars") == "85% | 640 kg | ★★★"
  expect text_of(tab, ".verdict q") == "Splendid! The fleet is going nowhere."
  tab.click("Next customer")
  expect text_of(tab, ".caption, hgroup h2") == "Descent 1 of 3 | The Miller wants a wheel"
  expect text_of(tab, ".reading") == "-20° | 3.5 m/s | 20 rpm"
  expect tab.texts(css(".earned"))[5] == "★★★"
}

test "a save with four throws opens with the first three, and that block can be replaced" {
  set_time_limit(2m)
  tab = open_game(1366, 768)
  throws = fine_wheel + [toss(0, 60, 120)]
  save_elsewhere(tab, save_of([(:miller, throws, 0)]), is_heard: false)
  tab.reload()
  expect tab.count(css("li")) == 3 and text_of(tab, "#total").starts_with("37 chips,")
  expect text_of(tab, "#likeness, #weight, .stars") == "85% | 739 kg | ★★★"
  expect text_of(tab, "#damage") == ""
  tab.click("Try a new block")
  expect text_of(tab, ".caption, #weight") == "Descent 1 of 3 | 1,166 kg"
}

test "a customer who loses both block and stars is told of each, and the others keep theirs" {
  set_time_limit(2m)
  abbot = `"abbot":{"throws":"x","best_stars":7}`
  carter = `"carter":{"throws":[{"tilt":-115,"speed":35,"spin":20}],"best_stars":1}`
  tab = open_game(1366, 768)
  save = "\{\"open\":\"abbot\",\"jobs\":\{{abbot},{carter}}}"
  save_elsewhere(tab, save, is_heard: false)
  tab.reload()
  expect text_of(tab, ".caption, hgroup h2, #total")
    == "Descent 1 of 3 | The Abbot wants an egg | 0 chips, 0.0 kg"
  expect text_of(tab, "#damage")
    == "The Abbot's saved block couldn't be read, so it was replaced with a fresh one. "
      + "The Abbot's best stars couldn't be read, so they were lost."
  expect tab.texts(css(".earned"))[3..5] == ["☆☆☆", "★☆☆"]
  choose(tab, "Carter")
  expect text_of(tab, "li strong") == "-115°, 3.5 m/s, 20 rpm"
}
