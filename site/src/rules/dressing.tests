test "a step that changes its cover gives the old one back" {
  var dressing = Dressing {}
  stock = Stock { bales: 1, plates: 1 }
  expect dressing.lay(1, :straw, stock) and dressing.lay(24, :iron, stock)
  expect not dressing.lay(2, :straw, stock) and not dressing.lay(1, :iron, stock)
  expect dressing.on(1) == :straw and dressing.on(2) == :bare
  expect dressing.lay(24, :bare, stock) and dressing.lay(1, :iron, stock)
  expect stock.less(dressing) == Stock { bales: 1, plates: 0 }
}

test "straw below a landing skips the steps that are dressed, and stops when the bales do" {
  var dressing = Dressing {}
  stock = Stock { bales: 3, plates: 1 }
  expect dressing.lay(5, :iron, stock) and dressing.lay(20, :straw, stock)
  padded = dressing.with_straw_below(3, stock)
  expect padded.covers[2..7] == [:bare, :straw, :iron, :straw, :bare] and padded.count(:straw) == 3
  expect dressing.with_straw_below(24, stock) == dressing
}

test "a dressing that's over the stock keeps the top steps of each cover" (
  wanted: Dressing,
  bales: u8,
  plates: u8,
) {
  stock = Stock { bales: bales % 25, plates: plates % 7 }
  laid = wanted.within(stock)
  for at, cover in wanted.covers {
    above = wanted.covers[..at].count(other => other == cover)
    lasts = above < (if cover == :straw { stock.bales } else { stock.plates })
    expect laid.covers[at] == (if lasts { cover } else { :bare })
  }
}
