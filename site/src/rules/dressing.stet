// The straw and iron that are laid on the steps for one descent.
import json { Json }
import ./stair { StepNumber, step_count }

// A cover lies over a step's tread, its nose and the riser below that.
pub type Cover = bare | straw | iron
pub Cover is Json

pub data Dressing { covers: [Cover; step_count] = [:bare; step_count] }
pub Dressing is Json

pub fn Dressing.on(self, step: StepNumber) -> Cover { @covers[step - 1] }

pub fn Dressing.count(self, cover: Cover) -> Int { @covers.count(laid => laid == cover) }

// The part of this dressing that `laid` doesn't have.
pub fn Dressing.without(self, laid: Dressing) -> Dressing {
  var rest = self
  for at, cover in laid.covers {
    if rest.covers[at] == cover { rest.covers[at] = :bare }
  }

  rest
}

// A step of straw takes a bale, and a step of iron takes a plate.
pub data Stock { bales: Int, plates: Int }

// What a block has for all of its descents.
pub const full_stock = Stock { bales: 48, plates: 6 }

pub fn Stock.less(self, dressing: Dressing) -> Stock {
  Stock { bales: @bales - dressing.count(:straw), plates: @plates - dressing.count(:iron) }
}

pub fn Stock.is_overdrawn(self) -> Bool { @bales < 0 or @plates < 0 }

// `stock` is what there was before any of this dressing was laid. Returns false if none of that
// cover is left.
pub fn Dressing.lay(edit self, step: StepNumber, cover: Cover, stock: Stock) -> Bool {
  claim if result { @on(step) == cover } else { identical(self, old self) }
  claim every other: StepNumber { other == step or @on(other) == (old self).on(other) }
  claim if result { not stock.less(self).is_overdrawn() }

  // Nothing is refused while there's any of it left, and a step can always be bared.
  spec left = stock.less(old self)
  claim if not left.is_overdrawn() {
    result
      == (cover == :bare
        or cover == (old self).on(step)
        or (cover == :straw and left.bales > 0)
        or (cover == :iron and left.plates > 0))
  }

  var changed = self
  changed.covers[step - 1] = cover
  if stock.less(changed).is_overdrawn() { return false }
  self = changed
  true
}

// Covers each bare step below this one, from the top down, while bales last.
pub fn Dressing.with_straw_below(self, landing: StepNumber, stock: Stock) -> Dressing {
  claim every step: StepNumber {
    result.on(step) == @on(step)
      or (step > landing and @on(step) == :bare and result.on(step) == :straw)
  }

  claim if not stock.less(self).is_overdrawn() { not stock.less(result).is_overdrawn() }

  // If it leaves a step bare, the bales have run out, and none has gone to a step further down.
  claim every step in landing + 1..=step_count {
    if result.on(step) == :bare {
      stock.less(result).bales <= 0
        and every lower in step..=step_count { result.on(lower) == @on(lower) }
    }
  }

  var padded = self
  for step in landing + 1..=step_count {
    if stock.less(padded).bales <= 0 { break }
    if padded.on(step) == :bare { padded.covers[step - 1] = :straw }
  }

  padded
}

// As much of this dressing as there's stock for. Each cover is laid from the top down.
pub fn Dressing.within(self, stock: Stock) -> Dressing {
  require not stock.is_overdrawn()
  claim if not stock.less(self).is_overdrawn() { result == self }
  claim result.count(:straw) == min(@count(:straw), stock.bales)
  claim result.count(:iron) == min(@count(:iron), stock.plates)
  claim every step: StepNumber { result.on(step) == @on(step) or result.on(step) == :bare }

  // If a step goes without its cover, none of that has gone to a step further down.
  claim every step: StepNumber {
    result.on(step) == @on(step)
      or every lower in step..=step_count { result.on(lower) != @on(step) }
  }

  var laid = Dressing {}
  for at, cover in @covers {
    invariant every later in at..step_count { laid.covers[later] == :bare }

    // Each cover has been laid as often as it was wanted so far, or until it ran out.
    invariant laid.count(:straw) == min(@covers[..at].count(it => it == :straw), stock.bales)
    invariant laid.count(:iron) == min(@covers[..at].count(it => it == :iron), stock.plates)

    invariant every done in 0..at {
      laid.covers[done] == @covers[done]
        or (laid.covers[done] == :bare
          and (if @covers[done] == :straw {
            laid.count(:straw) == stock.bales
          } else {
            laid.count(:iron) == stock.plates
          })
          and every lower in done..at { laid.covers[lower] != @covers[done] })
    }

    _ = laid.lay(at + 1, cover, stock)
  }

  laid
}
