// All of a block's descents, end to end on one timeline. The page shows nothing but moments of
// this, so watching a descent for the first time is the same as replaying it.
import ./carving { Carving }
import ./descent { Frame, descend }
import ./dressing { Dressing, Stock }
import ./outline { Outline, Point }
import ./rock { Rock }
import ./throw { Throw, stock_after }

pub const descents_per_block = 3

pub data Descent { throw: Throw, start: Int, end: Int }

pub type Replay {
  pub readonly carving: Carving,
  pub readonly descents: List<Descent>,
  pub readonly frames: List<Frame>,
}
  claim @descents.size <= descents_per_block
  // Each chip comes after the first frame, and no later than the last.
  claim every chip in @carving.chips { 0 < chip.blow.tick < @frames.size }
  // The descents follow one another, with no frame left out or shared.
  claim every at, trip in @descents {
    trip.start == frames_in(@descents, at) and trip.start <= trip.end
  }
  claim @frames.size == frames_in(@descents, @descents.size)
  // No chip comes from a step that has straw in that descent.
  claim every trip in @descents {
    every chip in @carving.chips {
      if trip.start <= chip.blow.tick <= trip.end {
        trip.throw.dressing.on(chip.blow.step) != :straw
      }
    }
  }
  // A block never uses more than its stock.
  claim @descents.sum(trip => trip.throw.dressing.count(:straw)) <= 48
  claim @descents.sum(trip => trip.throw.dressing.count(:iron)) <= 6
  // What has happened stays as it was: the block, its chips, the descents and their frames.
  claim every method { @continues(old self) }

// How many frames the first few descents take up.
spec fn frames_in(descents: [Descent], count: Int) -> Int {
  if count == 0 { 0 } else { descents[count - 1].end + 1 }
}

pub spec fn Replay.continues(self, earlier: Replay) -> Bool {
  @carving.continues(earlier.carving)
    and earlier.descents.size <= @descents.size
    and earlier.frames.size <= @frames.size
    and @descents[..earlier.descents.size] == earlier.descents[..]
    and identical(@frames[..earlier.frames.size], earlier.frames[..])
}

pub fn Replay.new(rock: Rock, block: Outline) -> Replay {
  Replay { carving: Carving(rock, block), descents: [], frames: [] }
}

pub fn Replay.is_complete(self) -> Bool { @descents.size == descents_per_block }
pub fn Replay.last_tick(self) -> Int { max(@frames.size - 1, 0) }
pub fn Replay.throws(self) -> List<Throw> { @descents.map(trip => trip.throw) }
pub fn Replay.stock(self) -> Stock { stock_after(@throws()) }

pub fn Replay.tip(edit self, throw: Throw) {
  spec left = (old self).stock()
  spec is_in_stock =
    throw.dressing.count(:straw) <= left.bales and throw.dressing.count(:iron) <= left.plates
  claim if old @descents.size == 3 or not is_in_stock { identical(self, old self) }
  claim if old @descents.size < 3 and is_in_stock {
    @descents.size == old @descents.size + 1 and @descents[@descents.size - 1].throw == throw
  }

  // No descent gives back stone that an earlier one took.
  claim every point: Point {
    if @carving.stone().covers(point) { (old self).carving.stone().covers(point) }
  } by {
    carving.a_later_stone_lies_inside(old @carving, @carving, point)
  }

  // Its chips all come after those frames, so the replay of the earlier descents is unchanged.
  claim every at in (old @carving.chips.size)..@carving.chips.size {
    @carving.chips[at].blow.tick > old @frames.size
  }

  if @is_complete() or @stock().less(throw.dressing).is_overdrawn() { return }
  start = @frames.size
  frames = descend(edit @carving, throw, start)
  @frames.append(frames)
  @descents.push(Descent { throw, start, end: @frames.size - 1 })
}

// An earlier descent's throw, with as much of its dressing as the block still has the stock for.
pub fn Replay.throw_again(self, at: Int) -> Throw {
  require 0 <= at < @descents.size
  spec earlier = @descents[at].throw
  claim result == Throw { ..earlier, dressing: earlier.dressing.within(@stock()) }
  claim if not @stock().less(earlier.dressing).is_overdrawn() { result == earlier }

  // The player is never handed a setup that the block can't pay for.
  claim @descents.sum(trip => trip.throw.dressing.count(:straw)) + result.dressing.count(:straw)
    <= 48
  claim @descents.sum(trip => trip.throw.dressing.count(:iron)) + result.dressing.count(:iron) <= 6

  throw = @descents[at].throw
  Throw { ..throw, dressing: throw.dressing.within(@stock()) }
}

// Which descent a tick is in, counting from 1.
pub fn Replay.descent_number(self, tick: Int) -> Int {
  claim if 0 <= tick < @frames.size {
    1 <= result <= @descents.size
      and @descents[result - 1].start <= tick <= @descents[result - 1].end
  }

  @descents.count(trip => trip.start <= tick)
}

pub fn Replay.dressing_at(self, tick: Int) -> Dressing {
  claim every trip in @descents {
    if trip.start <= tick <= trip.end { result == trip.throw.dressing }
  }

  @descents[@descent_number(tick) - 1].throw.dressing
}

// How many chips have broken off by this tick. They're always the first that many.
pub fn Replay.chips_by(self, tick: Int) -> Int {
  claim 0 <= result <= @carving.chips.size
  claim every at in 0..@carving.chips.size {
    (at < result) == (@carving.chips[at].blow.tick <= tick)
  }

  @carving.chips.find_where(chip => chip.blow.tick > tick) else @carving.chips.size
}

spec fn appears(replay: Replay, chip: Int, ticks: [Int], frame: Int) -> Bool {
  replay.chips_by(ticks[frame - 1]) <= chip < replay.chips_by(ticks[frame])
}

// Play from the start to the end, drawing whichever ticks the screen has time for. Each chip then
// appears in exactly one of those frames.
pub proof fn each_chip_appears_once(replay: Replay, ticks: [Int], chip: Int) {
  require ticks.size > 0 and ticks[0] == 0 and ticks[ticks.size - 1] == replay.last_tick()
  require every later in 0..ticks.size {
    every earlier in 0..later { ticks[earlier] <= ticks[later] }
  }

  require 0 <= chip < replay.carving.chips.size
  claim any frame in 1..ticks.size { appears(replay, chip, ticks, frame) }
  claim every later in 1..ticks.size {
    every earlier in 1..later {
      not (appears(replay, chip, ticks, earlier) and appears(replay, chip, ticks, later))
    }
  }
}
