// A block, and the chips that it has lost. The stone's shape is read from that list, so it can't
// change without a chip to show for it.
import ./chisel
import ./outline { Outline, Point, next, previous }
import ./polygon
import ./rock { Degrees, Impact, Rock, corner_angle }
import ./stair { StepNumber }
import ./vector { Vector }

part carving_lemmas

// A step hits a corner. `angle` is the corner's as it lands, and `toward_step` is a unit vector in
// the stone's own frame.
pub data Blow {
  tick: Int,
  step: StepNumber,
  corner: Point,
  angle: Degrees,
  impact: Impact,
  toward_step: Vector,
}

pub data Chip {
  blow: Blow,
  doubled_area: Int,
  // The piece that fell, which is only for drawing.
  shard: List<Vector>,
  stone_left: Outline,
}

pub type Carving {
  pub readonly rock: Rock,
  pub readonly block: Outline,
  pub readonly chips: List<Chip>,
}
  claim every at in 0..@chips.size {
    @chips[at].stone_left.is_cut_from(shape_after(@block, @chips, at))
  }
  // Every chip takes with it the corner whose blow caused it.
  claim every at, chip in @chips {
    shape_after(@block, @chips, at).corners.has(chip.blow.corner)
      and not chip.stone_left.covers(chip.blow.corner)
  }
  claim every chip in @chips {
    @rock.breaks(chip.blow.impact, chip.blow.angle) and chip.doubled_area > 0
  }
  // A chip's angle is that of its own corner, on the stone as it landed.
  claim every chip in @chips {
    is_measured_on(chip.blow, shape_before(@block, @chips, chip.blow.tick))
  }
  claim every later in 0..@chips.size {
    every earlier in 0..later { are_in_order(@chips[earlier].blow, @chips[later].blow) }
  }
  // Each chip weighs just what the stone lost by it.
  claim every at, chip in @chips {
    chip.doubled_area == shape_after(@block, @chips, at).doubled_area - chip.stone_left.doubled_area
  }
  // The chips and the stone add up to the block, so no chip is missing or counted twice.
  claim @chips.sum(chip => chip.doubled_area)
    == @block.doubled_area - shape_after(@block, @chips, @chips.size).doubled_area
  claim every method { @continues(old self) }

// It's the same block of the same rock, and has all the same chips before any new ones.
pub spec fn Carving.continues(self, earlier: Carving) -> Bool {
  @rock == earlier.rock
    and @block == earlier.block
    and earlier.chips.size <= @chips.size
    and every at, chip in earlier.chips { identical(@chips[at], chip) }
}

// Chips are numbered by time, and those of one moment by the hardest blow first.
pub spec fn are_in_order(first: Blow, second: Blow) -> Bool {
  first.tick < second.tick or (first.tick == second.tick and first.impact >= second.impact)
}

pub spec fn is_measured_on(blow: Blow, stone: Outline) -> Bool {
  opaque
  any at in 0..stone.corners.size {
    stone.corners[at] == blow.corner and corner_angle(stone, at) == blow.angle
  }
}

spec fn count_before(chips: [Chip], tick: Int) -> Int { chips.count(chip => chip.blow.tick < tick) }

// The stone as it was before any chip of this tick.
pub spec fn Carving.stone_before(self, tick: Int) -> Outline { shape_before(@block, @chips, tick) }

spec fn shape_before(block: Outline, chips: [Chip], tick: Int) -> Outline {
  opaque
  shape_after(block, chips, count_before(chips, tick))
}

spec fn shape_after(block: Outline, chips: [Chip], count: Int) -> Outline {
  if count == 0 { block } else { chips[count - 1].stone_left }
}

pub fn Carving.new(rock: Rock, block: Outline) -> Carving { Carving { rock, block, chips: [] } }

// The stone as it was when it had lost this many chips.
pub fn Carving.stone_after(self, count: Int) -> read Outline {
  require 0 <= count <= @chips.size

  if count == 0 { @block } else { @chips[count - 1].stone_left }
}

pub fn Carving.stone(self) -> read Outline { @stone_after(@chips.size) }

// A blow has had its due if it was too weak or its corner is gone, or if only a crumb is left.
pub spec fn Carving.has_answered(self, blow: Blow) -> Bool {
  not @rock.breaks(blow.impact, blow.angle)
    or not @stone().covers(blow.corner)
    or @stone().doubled_area <= outline.crumb
}

// Returns whether the corner broke. One that has already been carried off makes no chip.
pub fn Carving.strike(edit self, blow: Blow) -> Bool {
  proved require every chip in @chips { are_in_order(chip.blow, blow) }
  proved require is_measured_on(blow, @stone_before(blow.tick))
  spec count = old @chips.size
  claim if not result { identical(self, old self) }
  claim if result {
    @chips.size == count + 1 and identical(@chips[count].blow, blow)
  }

  claim identical(@chips[..count], old @chips[..]) and @block == old @block
  claim @stone_before(blow.tick) == (old self).stone_before(blow.tick)

  // The impact and the angle alone decide, for any stone that weighs over 8 kg.
  spec before = (old self).stone()
  claim if before.doubled_area > outline.crumb {
    result == (@rock.breaks(blow.impact, blow.angle) and before.corners.has(blow.corner))
  }

  if not @rock.breaks(blow.impact, blow.angle) { return false }
  at = @stone().corners.find(blow.corner) else return false
  (stone_left, shard) = crack(@stone(), blow, @rock) else snap(@stone(), at) else return false
  doubled_area = @stone().doubled_area - stone_left.doubled_area
  @chips.push(Chip { blow, doubled_area, shard, stone_left })
  proof a_chip_changes_nothing_earlier(@block, old @chips, @chips)
  true
}

// What's left and what falls, by the first crack that takes the corner.
fn crack(stone: Outline, blow: Blow, rock: Rock) -> (Outline, List<Vector>)? {
  claim if result is some((left, _)) { left.is_cut_from(stone) and not left.covers(blow.corner) }

  corners = polygon.of(stone)
  for (outward, limit) in cracks(corners, blow, rock) {
    left = chisel.cut(stone, outward, limit) else continue
    if not left.covers(blow.corner) { return (left, polygon.clip(corners, -outward, -limit)) }
  }

  none
}

// The last resort, for a stone so thin that rounding spoils every crack.
fn snap(stone: Outline, at: Int) -> (Outline, List<Vector>)? {
  left = try stone.without_corner(at)
  size = stone.corners.size
  lost = [previous(at, size), at, next(at, size)].map(place => stone.corners[place])
  gained = left.corners.filter(corner => not stone.corners.has(corner))
  (left, (lost + gained).map(polygon.in_meters))
}

// The lines that a corner may break along, in the order that they're tried. The first leans toward
// the face of the step, so it can miss a corner that's struck from behind. The rest go straight
// across the corner, and ever deeper, since whole millimeters can't hold a very fine cut.
fn cracks(corners: [Vector], blow: Blow, rock: Rock) -> List<(Vector, F64)> {
  tip = polygon.in_meters(blow.corner)
  arm = tip - polygon.center(corners)
  straight = arm.unit()
  leaning = (straight + blow.toward_step * rock.cleavage).unit()
  var depth = rock.break_depth(blow.impact, blow.angle)
  var lines: List<(Vector, F64)> = [(leaning, (tip - arm * depth).dot(leaning))]
  while depth < 1.0 {
    lines.push((straight, (tip - arm * depth).dot(straight)))
    depth *= 2.0
  }

  lines
}

// Stone that has gone never comes back, however many chips follow.
pub proof fn stone_never_returns(carving: Carving, earlier: Int, later: Int, point: Point) {
  require 0 <= earlier <= later <= carving.chips.size
  require carving.stone_after(later).covers(point)
  claim carving.stone_after(earlier).covers(point)

  if earlier < later {
    outline.a_cut_adds_no_stone(carving.stone_after(later), carving.stone_after(later - 1), point)
    stone_never_returns(carving, earlier, later - 1, point)
  }
}
