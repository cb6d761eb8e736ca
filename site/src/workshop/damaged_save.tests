// What the page keeps of a save that's damaged, and what it tells the player.
import json
import test_tabs { BrowserTab, css }
import ../playing { choose, open_game, save_elsewhere, save_of, text_of, throw_and_skip }
import ../rules/helpers { dressed, fine_wheel, steps, toss }

with test_tabs

test "a save that makes no sense gives a fresh game, and the page says so" {
  (save, notice) = each(
    (
      `{"jobs":{"miller":{"throws":[{"speed":9000}]}}}`,
      "The Miller's saved block couldn't be read",
    ),
    (`{"jobs":{"miller":{"thr`, "Your saved game couldn't be read"),
  )
  tab = open_game()
  expect text_of(tab, "#damage") == ""
  save_elsewhere(tab, save)
  tab.reload()
  expect text_of(tab, ".caption, #weight") == "Descent 1 of 3 | 1,166 kg"
  expect text_of(tab, "#damage").starts_with(notice)
}

// The Miller has a finished wheel, and the Giant has two stars and a throw that's written this way.
fn with_giants_throw(written: Str) -> Text {
  save = save_of([(:miller, fine_wheel, 3), (:giant, [toss(0, 0, 0)], 2)])
  save.replace(json.encode(toss(0, 0, 0)), written)
}

const too_fast = `{"tilt":0,"speed":61,"spin":0}`

fn has_wheel_and_stars(tab: BrowserTab) -> Bool {
  text_of(tab, "#likeness, #weight, .stars") == "85% | 739 kg | ★★★"
    and text_of(tab, "#total").starts_with("37 chips,")
    and tab.texts(css(".earned"))[..3] == ["★★★", "☆☆☆", "★★☆"]
}

test "a throw that can't be read costs only its own block, and the page says whose" {
  set_time_limit(2m)
  over_stock = json.encode(dressed(toss(0, 60, 0), iron: steps(1, 7)))
  tab = open_game()
  save_elsewhere(tab, with_giants_throw(each(too_fast, over_stock)))
  tab.reload()
  expect has_wheel_and_stars(tab)
  expect text_of(tab, "#damage")
    == "The Giant's saved block couldn't be read, so it was replaced with a fresh one."
  choose(tab, "Giant")
  expect text_of(tab, ".caption, #total") == "Descent 1 of 3 | 0 chips, 0.0 kg"

  tab.click("Tip it down")
  tab.reload()
  expect text_of(tab, "hgroup h2, li strong") == "The Giant wants a wedge | -20°, 3.5 m/s, 20 rpm"
  choose(tab, "Miller")
  expect has_wheel_and_stars(tab) and text_of(tab, "#damage") == ""
}

test "stars that can't be read don't cost the block" {
  set_time_limit(2m)
  tab = open_game()
  save_elsewhere(tab, with_giants_throw(`{"speed":60}`).replace(`stars":2`, `stars":9`))
  tab.reload()
  expect text_of(tab, "#damage") == "The Giant's best stars couldn't be read, so they were lost."
  choose(tab, "Giant")
  expect text_of(tab, "li strong") == "0°, 6.0 m/s, 0 rpm"
}

test "a customer who loses both block and stars is told of each, and the others keep theirs" {
  set_time_limit(2m)
  abbot = `"abbot":{"throws":"x","best_stars":7}`
  carter = `"carter":{"throws":[{"tilt":-115,"speed":35,"spin":20}],"best_stars":1}`
  tab = open_game(1366, 768)
  save = "\{\"open\":\"abbot\",\"jobs\":\{{abbot},{carter}}}"
  save_elsewhere(tab, save, is_heard: false)
  tab.reload()
  expect text_of(tab, ".caption, hgroup h2, #total")
    == "Descent 1 of 3 | The Abbot wants an egg | 0 chips, 0.0 kg"
  expect text_of(tab, "#damage")
    == "The Abbot's saved block couldn't be read, so it was replaced with a fresh one. "
      + "The Abbot's best stars couldn't be read, so they were lost."
  expect tab.texts(css(".earned"))[3..5] == ["☆☆☆", "★☆☆"]
  choose(tab, "Carter")
  expect text_of(tab, "li strong") == "-115°, 3.5 m/s, 20 rpm"
}

test "damage that's done while the page is open is told too, until it's dismissed" {
  set_time_limit(2m)
  tab = open_game()
  save_elsewhere(tab, with_giants_throw(too_fast), is_heard: each(true, false))
  choose(tab, "Abbot")
  expect text_of(tab, "#damage").starts_with("The Giant's saved block")
  tab.click("Dismiss")
  choose(open_game(), "Carter")
  choose(tab, "Giant")
  expect text_of(tab, "#damage") == ""
}

test "a tab that's open when the whole save is spoiled loses nothing, and saves it again" {
  set_time_limit(2m)
  tab = open_game()
  throw_and_skip(tab, 120, 49, -35)
  save_elsewhere(tab, "[", is_heard: each(true, false))
  tab.click("Tip it down")
  expect text_of(tab, "#damage") == ""
  tab.reload()
  expect text_of(tab, "#damage, .caption") == "Descent 3 of 3"
}
