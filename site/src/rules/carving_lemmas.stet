// What stays true of a carving as more chips come off.
part of carving

pub proof fn a_later_stone_lies_inside(earlier: Carving, later: Carving, point: Point) {
  require later.continues(earlier) and later.stone().covers(point)
  claim earlier.stone().covers(point)

  stone_never_returns(later, earlier.chips.size, later.chips.size, point)
}

// A point that was a corner, and no longer is, has been carried off.
proof fn a_corner_is_kept_or_lost(carving: Carving, earlier: Int, later: Int, corner: Point) {
  require 0 <= earlier <= later <= carving.chips.size
  require carving.stone_after(earlier).corners.has(corner)
  claim carving.stone_after(later).corners.has(corner)
    or not carving.stone_after(later).covers(corner)

  if earlier < later and carving.stone_after(later).covers(corner) {
    outline.a_cut_adds_no_stone(carving.stone_after(later), carving.stone_after(later - 1), corner)
    a_corner_is_kept_or_lost(carving, earlier, later - 1, corner)
    outline.a_corner_is_kept_or_lost(
      carving.stone_after(later),
      carving.stone_after(later - 1),
      corner,
    )
  }
}

pub proof fn a_struck_corner_is_kept_or_lost(carving: Carving, blow: Blow) {
  require is_measured_on(blow, carving.stone_before(blow.tick))
  claim carving.stone().corners.has(blow.corner) or not carving.stone().covers(blow.corner)

  a_corner_is_kept_or_lost(
    carving,
    count_before(carving.chips, blow.tick),
    carving.chips.size,
    blow.corner,
  )
}

pub proof fn an_answer_lasts(earlier: Carving, later: Carving, blow: Blow) {
  require later.continues(earlier) and earlier.has_answered(blow)
  claim later.has_answered(blow)

  stone_only_shrinks(later, earlier.chips.size, later.chips.size)
  if later.stone().covers(blow.corner) { a_later_stone_lies_inside(earlier, later, blow.corner) }
}

proof fn stone_only_shrinks(carving: Carving, earlier: Int, later: Int) {
  require 0 <= earlier <= later <= carving.chips.size
  claim carving.stone_after(later).doubled_area <= carving.stone_after(earlier).doubled_area

  if earlier < later { stone_only_shrinks(carving, earlier, later - 1) }
}

proof fn a_chip_changes_nothing_earlier(block: Outline, before: [Chip], after: [Chip]) {
  require after.size == before.size + 1 and identical(after[..before.size], before)
  claim every tick: Int {
    if tick <= after[before.size].blow.tick {
      identical(shape_before(block, after, tick), shape_before(block, before, tick))
    }
  }
}
