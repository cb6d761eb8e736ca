// The straw and iron that are laid on the steps for one descent.
import json { Json }
import ./stair { StepNumber, step_count }

// A cover lies over a step's tread, its nose and the riser below that.
pub type Cover = bare | straw | iron
pub Cover is Json

pub data Dressing { covers: [Cover; step_count] = [:bare; step_count] }
pub Dressing is Json

pub fn Dressing.on(self, step: StepNumber) -> Cover { @covers[step - 1] }

pub fn Dressing.count(self, cover: Cover) -> Int { @covers.count(laid => laid == cover) }

// A step of straw takes a bale, and a step of iron takes a plate.
pub data Stock { bales: Int, plates: Int }

// What a block has for all of its descents.
pub const full_stock = Stock { bales: 48, plates: 6 }

pub fn Stock.less(self, dressing: Dressing) -> Stock {
  Stock { bales: @bales - dressing.count(:straw), plates: @plates - dressing.count(:iron) }
}

pub fn Stock.is_overdrawn(self) -> Bool { @bales < 0 or @plates < 0 }
