// What a reload brings back. other_tabs.tests and damaged_save.tests have the rest of saving.
import test_tabs { css }
import ../playing { choose, open_game, save_elsewhere, save_of, text_of, throw_all, throw_and_skip }
import ../rules/helpers { fine_wheel, toss }

with test_tabs

test "a block outlasts a reload, and a visit to another customer" {
  set_time_limit(2m)
  tab = open_game()
  choose(tab, "Duchess")
  throw_and_skip(tab, -175, 49, -65)
  before = text_of(tab, ".caption, hgroup h2, #likeness, #weight, #total")
  tab.reload()
  expect text_of(tab, ".caption, hgroup h2, #likeness, #weight, #total") == before
  choose(tab, "Giant")
  expect text_of(tab, ".caption, hgroup h2, #total")
    == "Descent 1 of 3 | The Giant wants a wedge | 0 chips, 0.0 kg"
  choose(tab, "Duchess")
  expect text_of(tab, ".caption, hgroup h2, #likeness, #weight, #total") == before
}

test "a worse block doesn't take stars away" {
  set_time_limit(2m)
  tab = open_game()
  throw_all(tab, fine_wheel)
  tab.click("Try a new block")
  for _ in 0..3 { throw_and_skip(tab, 0, 60, 120) }
  expect text_of(tab, ".stars") == "☆☆☆"
  tab.click("Next customer")
  tab.reload()
  expect tab.is_visible("The Duchess wants an egg")
  expect tab.texts(css(".earned"))[..2] == ["★★★", "☆☆☆"]
}

test "a block can be finished though the browser has no room to save it" {
  set_time_limit(2m)
  tab = open_game()
  throw_all(tab, fine_wheel[..1])
  tab.set_storage_full(true)
  throw_all(tab, fine_wheel[1..])
  expect text_of(tab, ".stars") == "★★★"
}

test "a save with four throws opens with the first three, and that block can be replaced" {
  set_time_limit(2m)
  tab = open_game(1366, 768)
  throws = fine_wheel + [toss(0, 60, 120)]
  save_elsewhere(tab, save_of([(:miller, throws, 0)]), is_heard: false)
  tab.reload()
  expect tab.count(css("li")) == 3 and text_of(tab, "#total").starts_with("37 chips,")
  expect text_of(tab, "#likeness, #weight, .stars") == "85% | 739 kg | ★★★"
  expect text_of(tab, "#damage") == ""
  tab.click("Try a new block")
  expect text_of(tab, ".caption, #weight") == "Descent 1 of 3 | 1,166 kg"
}

test "a save from before there was dressing opens with the same stone and stars" {
  set_time_limit(2m)
  tab = open_game()
  throws = [
    `{"tilt":-117,"speed":4,"spin":55}`,
    `{"tilt":-143,"speed":4,"spin":52}`,
    `{"tilt":83,"speed":9,"spin":-102}`,
  ]
  save = `{"open":"giant","jobs":{"giant":{"throws":[THROWS],"best_stars":2}}}`
  save_elsewhere(tab, save.replace("THROWS", throws.join(",")))
  tab.reload()
  expect text_of(tab, "#likeness, #weight, .stars") == "72% | 828 kg | ★★☆"
  expect text_of(tab, "#total").starts_with("3 chips,")
  expect tab.count(css("li")) == 3 and tab.count(css(".covers")) == 0
}

test "a block can be scrapped though the browser has no room to save that" {
  set_time_limit(2m)
  tab = open_game()
  throw_and_skip(tab, 120, 49, -35)
  tab.set_storage_full(true)
  tab.click("Scrap this block")
  tab.click("Scrap it")
  expect text_of(tab, ".caption, #weight") == "Descent 1 of 3 | 1,166 kg"
}
