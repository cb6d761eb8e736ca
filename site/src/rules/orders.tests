import ./helpers { played, square, toss, winning_throws }

expect whole_kilos(square()) == 1000

test "each star starts at its mark" {
  marks: List<Percent> = [59, 60, 71, 72, 81, 82]
  expect marks.map(mark => Order.miller.verdict(mark, 550).stars()) == [0, 1, 1, 2, 2, 3]
  expect Order.miller.verdict(100, 549) == :too_light
}

test "no block is good enough as it comes from the quarry" (order: Order) {
  expect likeness.fit(order.block(), order.shape).likeness < 50
}

test "every order can be filled for three stars" {
  order = Order.all[each(0..Order.all.size)]
  stone = played(order, winning_throws(order)).carving.stone()
  fit = likeness.fit(stone, order.shape)
  expect order.verdict(fit.likeness, whole_kilos(stone)) == :sold(3)
}

// Any change to a chip, or to when in its descent it breaks, changes this.
fn fingerprint(order: Order) -> Int {
  var digest = 0
  for game in 0..12 {
    throws = List.filled_by(3, turn => {
      seed = game * 3 + turn
      toss(seed * 67 % 361 - 180, seed * 23 % 61, seed * 101 % 241 - 120)
    })

    history = played(order, throws)
    for chip in history.carving.chips {
      turn = history.descent_number(chip.blow.tick)
      tick = chip.blow.tick - history.descents[turn - 1].start
      for figure in [turn, tick, chip.blow.step, chip.blow.impact, chip.doubled_area] {
        digest = (digest * 31 + figure) % 1_000_000_007
      }
    }
  }

  digest
}

// Only throws are saved, so these were recorded before there was straw or iron.
test "on bare steps, throws carve what they always have" {
  set_time_limit(2m)
  expect Order.all.map(fingerprint)
    == [896432754, 433250232, 819959089, 368732485, 685705008, 686906727]
}
