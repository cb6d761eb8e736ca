import json
import ./dressing { Stock, full_stock }
import ./helpers { dressed, steps }

const ironclad = dressed(Throw {}, straw: [24], iron: steps(1, 6))

test "a descent's dressing is saved with it, and spends only its own order's stock" {
  var book = OrderBook {}
  expect book.set_throws(:giant, [], [ironclad])
  reloaded = json.decode<OrderBook>(json.encode(book))
  expect reloaded.history(:giant).throws() == [ironclad]
  expect reloaded.history(:giant).stock() == Stock { bales: 47, plates: 0 }
  expect reloaded.history(:miller).stock() == full_stock
}

test "a save is refused if it's over the stock, or from a tab that saw other dressing" {
  var book = OrderBook {}
  expect book.set_throws(:giant, [], [ironclad])
  expect not book.set_throws(:giant, [ironclad], [ironclad, dressed(Throw {}, iron: [9])])
  expect not book.set_throws(:giant, [Throw {}], [Throw {}, ironclad])
  expect book.has_block(:giant, [ironclad])
}

test "a save that's over the stock can't be read" {
  throw = json.encode(ironclad)
  save = `{"jobs":{"giant":{"throws":[THROWS]}}}`
  expect json.try_decode<OrderBook>(save.replace("THROWS", throw)) is not none
  expect json.try_decode<OrderBook>(save.replace("THROWS", "{throw},{throw}")) is none
}
