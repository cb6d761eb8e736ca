import json
import ./dressing { Stock, full_stock }
import ./helpers { dressed, in_stock, steps }

const ironclad = dressed(Throw {}, straw: [24], iron: steps(1, 6))

test "a descent's dressing is saved with it, and spends only its own order's stock" {
  var book = OrderBook {}
  expect book.set_throws(:giant, [], [ironclad])
  reloaded = json.decode<OrderBook>(json.encode(book))
  expect reloaded.history(:giant).throws() == [ironclad]
  expect reloaded.history(:giant).stock() == Stock { bales: 47, plates: 0 }
  expect reloaded.history(:miller).stock() == full_stock
}

test "a save is refused if it's over the stock, or from a tab that saw other dressing" {
  var book = OrderBook {}
  expect book.set_throws(:giant, [], [ironclad])
  expect not book.set_throws(:giant, [ironclad], [ironclad, dressed(Throw {}, iron: [9])])
  expect not book.set_throws(:giant, [Throw {}], [Throw {}, ironclad])
  expect book.has_block(:giant, [ironclad])
}

test "a save that's over the stock can't be read" {
  throw = json.encode(ironclad)
  save = `{"jobs":{"giant":{"throws":[THROWS]}}}`
  expect json.try_decode<OrderBook>(save.replace("THROWS", throw)) is not none
  expect json.try_decode<OrderBook>(save.replace("THROWS", "{throw},{throw}")) is none
}

// What can be wrong with one customer's part of a save.
type Fault = sound | throw(u8) | throws(u8) | stars(u8) | throws_and_stars(u8) | job(u8)

// None of these is a throw, a list of throws, a number of stars or a customer's whole part.
const nonsense: List<Text> = [
  `-1`,
  `4`,
  `1.5`,
  `1e999`,
  `"two"`,
  `"\ud800"`,
  `true`,
  `[[]]`,
  `[null]`,
]

fn bad_throws() -> List<Text> {
  nonsense + [
    `{"tilt":181}`,
    `{"speed":61}`,
    `{"spin":-121}`,
    `{"speed":"fast"}`,
    `{"speed":99999999999999999999}`,
    `{"speed":1,"speed":2}`,
    `{"dressing":{"covers":["straw"]}}`,
    `null`,
    "[".repeat(300) + "]".repeat(300),
    json.encode(ironclad).replace("straw", "glass"),
    json.encode(dressed(Throw {}, iron: steps(1, 7))),
    [json.encode(dressed(Throw {}, straw: steps(1, 17))); 3].join(","),
  ]
}

fn pick(texts: [Text], which: u8) -> Text { texts[Int(which) % texts.size] }

fn written(throws: [Throw], stars: Stars, fault: Fault) -> Text {
  var listed = throws.map(throw => json.encode(throw))
  if fault is :throw(which) {
    listed.insert(Int(which) % (listed.size + 1), pick(bad_throws(), which))
  }

  var block = "[{listed.join(",")}]", best = "{stars}"
  if fault is :throws(which) | :throws_and_stars(which) { block = pick(nonsense, which) }
  if fault is :stars(which) | :throws_and_stars(which) { best = pick(nonsense, which) }
  if fault is :job(which) { return pick(nonsense, which) }
  "\{\"throws\":{block},\"best_stars\":{best}}"
}

type Block = List<Throw> where it.size <= 3

test "damage to a save costs just what's damaged" (
  open: Order?,
  parts: [(Block, Stars, Fault); 6],
) {
  blocks = parts.map(part => in_stock(part.0))
  jobs = Order.all.map(order => {
    (_, stars, fault) = parts[Int(order)]
    "\"{order.name}\":{written(blocks[Int(order)], stars, fault)}"
  })

  name = if open is some(order) { json.quote(order.name) } else { "7" }
  save = "\{\"open\":{name},\"jobs\":\{{jobs.join(",")}}}"
  book = read_save(save) else panic("all was lost")
  expect book.open_order() == (open else :miller)
  var losses = List<Loss>()
  for order in Order.all {
    (_, stars, fault) = parts[Int(order)]
    keeps_block = fault is :sound | :stars(_)
    keeps_stars = fault is :sound | :throw(_) | :throws(_)
    expect book.has_block(order, if keeps_block { blocks[Int(order)][..] } else { [] })
    expect book.best_stars(order) == (if keeps_stars { stars } else { 0 })
    if not keeps_block { losses.push(:block(order)) }
    if not keeps_stars { losses.push(:stars(order)) }
  }

  expect losses_in(save) == losses

  // Once it has been saved again, it's sound.
  expect read_save(json.encode(book)) == book and losses_in(json.encode(book)) == []
}

test "a customer who's saved twice costs nobody else their stars" {
  book = read_save(`{"jobs":{"miller":{"best_stars":2},"giant":{"throws":7},"giant":{}}}`)
  expect book?.best_stars(:miller) == 2
}

test "a save that has no customers' parts can't be read at all" {
  save = each("", "[]", "7", `{"jobs":[1]}`, `{"jobs":{"miller":{"thr`)
  expect read_save(save) is none and losses_in(save) == [:game]
}
