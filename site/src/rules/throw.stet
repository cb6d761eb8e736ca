// What the player sets before a descent.
import json { Json }
import math { tau }
import ./body { Body }
import ./dressing { Dressing, Stock, full_stock }
import ./outline { Outline }
import ./vector { Vector }

// Where the stone hangs from the hoist before it's let go.
pub const start = Vector(0.55, -1.05)

pub type Tilt = Int where -180 <= it <= 180  // Degrees, clockwise.
pub type Speed = Int where 0 <= it <= 60     // Tenths of a meter a second.
pub type Spin = Int where -120 <= it <= 120  // Turns a minute, clockwise.

pub data Throw {
  tilt: Tilt = 0,
  speed: Speed = 25,
  spin: Spin = 0,
  dressing: Dressing = Dressing {},
}

pub Throw is Json

pub fn Throw.launch(self, stone: Outline) -> Body {
  velocity = Vector(F64(@speed) / 10.0, 0.0)
  Body(stone, start, F64(@tilt).to_radians(), velocity, F64(@spin) * tau / 60.0)
}

// What's left of a block's stock, once these throws have been tipped.
pub fn stock_after(throws: [Throw]) -> Stock {
  claim result.bales == 48 - throws.sum(throw => throw.dressing.count(:straw))
  claim result.plates == 6 - throws.sum(throw => throw.dressing.count(:iron))

  var left = full_stock
  for throw in throws { left = left.less(throw.dressing) }
  left
}
