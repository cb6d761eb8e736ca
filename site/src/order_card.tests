import test_tabs { TestColor, css, wait }
import ./playing { aim, open_game, text_of, throw_all, throw_and_skip }
import ./rules/helpers { fine_wheel }

with test_tabs

test "the card starts with the rough block" {
  tab = open_game()
  expect tab.is_visible("The Miller wants a wheel") and tab.is_visible("at least 550 kg wanted")

  // By the shoelace formula, the Miller's block is 1.16595 square meters.
  expect text_of(tab, "#likeness, #weight") == "27% | 1,166 kg"
  expect tab.count(css(".reached")) == 0
}

test "the card doesn't give away a descent before it has been seen" {
  tab = open_game()
  aim(tab, 120, 49, -35)
  tab.click("Tip it down")
  expect text_of(tab, "#likeness, #weight") == "27% | 1,166 kg"
  wait(2s)
  expect text_of(tab, "#weight") != "1,166 kg"
}

test "a fine wheel earns three stars, and a new block starts afresh" {
  set_time_limit(2m)
  tab = open_game()
  throw_all(tab, fine_wheel)
  expect text_of(tab, "#likeness, .stars, .verdict h2") == "85% | ★★★ | Sold!"
  expect not tab.is_visible("Tip it down")
  tab.click("Try a new block")
  expect text_of(tab, ".caption, #weight") == "Descent 1 of 3 | 1,166 kg"
}

test "the small picture shows where stone has gone" {
  set_time_limit(2m)
  tab = open_game()
  tab.type("Angle", "0")
  gone = TestColor { r: 0x3d, g: 0x33, b: 0x52, a: 255 }

  // This is just inside the block's corner at (650, -400).
  expect tab.color_at(css("#comparison"), 133.0, 48.0).r > 120
  throw_all(tab, fine_wheel[..2])
  tab.type("Angle", "0")
  wait(400ms)
  expect tab.color_at(css("#comparison"), 133.0, 48.0) == gone
}

test "a stone that has lost too much is refused, after a warning" {
  set_time_limit(2m)
  tab = open_game()
  playing.choose(tab, "Abbot")
  expect not tab.has_text(css("#forecast"), "too light")
  for _ in 0..2 { throw_and_skip(tab, 0, 60, 120) }
  expect tab.has_text(css("#forecast"), "That leaves it too light.")
  throw_and_skip(tab, 0, 60, 120)
  expect text_of(tab, ".stars, .verdict h2") == "☆☆☆ | Refused: too light"
}

test "a stone that's still a block is refused" {
  set_time_limit(2m)
  tab = open_game()
  playing.choose(tab, "Carter")
  for _ in 0..3 { throw_and_skip(tab, 0, 10, 0) }
  expect text_of(tab, ".stars, .verdict h2") == "☆☆☆ | Refused: not a wheel"
}
