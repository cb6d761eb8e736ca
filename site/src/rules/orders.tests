import ./carving { Carving }
import ./descent { descend }
import ./helpers { played, square, toss }
import ./throw { Speed, Spin, Throw, Tilt }

expect whole_kilos(square()) == 1000

test "each star starts at its mark" {
  marks: List<Percent> = [59, 60, 71, 72, 81, 82]
  expect marks.map(mark => Order.miller.verdict(mark, 550).stars()) == [0, 1, 1, 2, 2, 3]
  expect Order.miller.verdict(100, 549) == :too_light
}

test "no block is good enough as it comes from the quarry" (order: Order) {
  expect likeness.fit(order.block(), order.shape).likeness < 50
}

// These were found by a search.
table winning_throws(order: Order) -> List<(Tilt, Speed, Spin)> {
  :miller  => [(120, 49, -35), (55, 1, -105), (-50, 7, 115)]
  :duchess => [(-175, 49, -65), (150, 41, 70), (85, 6, 110)]
  :giant   => [(125, 13, -120), (-155, 33, -115), (-5, 14, 35)]
  :abbot   => [(135, 21, 85), (-160, 56, 5), (-45, 43, -20)]
  :carter  => [(5, 59, -95), (20, 53, 65), (55, 28, -100)]
  :admiral => [(75, 31, 95), (150, 4, -90), (-135, 20, -15)]
}

test "every order can be filled for three stars" {
  order = Order.all[each(0..Order.all.size)]
  var work = Carving(order.rock, order.block()), ticks = 0
  for (tilt, speed, spin) in winning_throws(order) {
    ticks += descend(edit work, Throw { tilt, speed, spin }, ticks).size
  }

  fit = likeness.fit(work.stone(), order.shape)
  expect order.verdict(fit.likeness, whole_kilos(work.stone())) == :sold(3)
}

// Any change to a chip, or to when in its descent it breaks, changes this.
fn fingerprint(order: Order) -> Int {
  var digest = 0
  for game in 0..12 {
    throws = List.filled_by(3, turn => {
      seed = game * 3 + turn
      toss(seed * 67 % 361 - 180, seed * 23 % 61, seed * 101 % 241 - 120)
    })

    history = played(order, throws)
    for chip in history.carving.chips {
      turn = history.descent_number(chip.blow.tick)
      tick = chip.blow.tick - history.descents[turn - 1].start
      for figure in [turn, tick, chip.blow.step, chip.blow.impact, chip.doubled_area] {
        digest = (digest * 31 + figure) % 1_000_000_007
      }
    }
  }

  digest
}

// Only throws are saved, so these were recorded before there was straw or iron.
test "on bare steps, throws carve what they always have" {
  set_time_limit(2m)
  expect Order.all.map(fingerprint)
    == [896432754, 433250232, 819959089, 368732485, 685705008, 686906727]
}
