import test_tabs
import ./playing { aim, open_game, text_of }

with test_tabs

test "the sliders show the throw in their own units" {
  tab = open_game()
  aim(tab, -150, 42, 110)
  expect text_of(tab, ".reading") == "-150° | 4.2 m/s | 110 rpm"
}
