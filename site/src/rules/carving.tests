import ./helpers { bare_then_dressed, played, shape, square }
import ./orders { Order }
import ./rock { corner_angle }
import ./throw { Throw }

// Unless it's told otherwise, this goes straight onto the square's bottom right corner.
fn blow(
  stone: Outline,
  impact: Impact,
  step: StepNumber = 7,
  corner: Int = 2,
  toward_step: Vector = Vector(1.0, 1.0).unit(),
) -> Blow {
  angle = corner_angle(stone, corner)
  Blow { tick: 40 * step, step, corner: stone.corners[corner], angle, impact, toward_step }
}

// The last resort would hide a fault in the cracks, so tests check that it wasn't needed.
fn is_all_cracked(carving: Carving) -> Bool {
  for at, chip in carving.chips {
    cracked = crack(carving.stone_after(at), chip.blow, carving.rock)
    if cracked != (chip.stone_left, chip.shard) { return false }
  }

  true
}

test "a soft blow leaves the block whole" {
  var carving = Carving(:marble, square())
  expect not carving.strike(blow(square(), 149))
  expect carving.chips.is_empty() and carving.stone() == square()
}

test "a hard blow takes the corner that it hit, and records the step" {
  var carving = Carving(:marble, square())
  expect carving.strike(blow(square(), 500))
  [chip] = carving.chips else panic("expected one chip")
  expect chip.blow.step == 7 and chip.blow.angle == 90
  expect not carving.stone().covers(Point { x: 500, y: 500 })
  expect square().corners.count(corner => carving.stone().covers(corner)) == 3

  // The break goes 24.5% of the way in, which takes 245 mm of each side.
  expect chip.doubled_area == 245 * 245
  expect polygon.area(chip.shard).is_near(0.245 * 0.245 / 2.0, 1e-9)
}

test "the blow that broke a sharp corner doesn't break the blunt one that's left" {
  var carving = Carving(:flint, square())
  expect carving.strike(blow(square(), 600))
  expect not carving.strike(blow(carving.stone(), 600, step: 8))
  expect carving.chips.map(chip => chip.blow.step) == [7]
}

test "the impact and the angle alone decide" (rock: Rock, hits: [(u8, u8, i8); 6]) {
  var carving = Carving(rock, square())
  for at, (pick, strength, slant) in hits {
    corners = polygon.centered(polygon.of(carving.stone()))
    corner = Int(pick) % corners.size
    impact = Int(strength) * 4
    toward_step = corners[corner].unit().turned(Vector.toward(F64(slant) / 80.0))
    should_break = rock.breaks(impact, corner_angle(carving.stone(), corner))
    hit = blow(carving.stone(), impact, at + 1, corner, toward_step)
    expect carving.strike(hit) == should_break
    expect is_all_cracked(carving)
  }
}

// In millimeters. The thinnest stone that a search could carve in three descents was 46 across.
type Side = Int where 20 <= it <= 1500

test "a blow that's enough takes its corner, from any side, off a block or a pebble" (
  rock: Rock,
  width: Side,
  height: Side,
  peak: Side,
  impact: Impact,
) {
  block = shape([(0, 0), (width, 0), (peak % (width + 1), height)])
  for corner, tip in block.corners {
    angle = corner_angle(block, corner)
    for degrees in 0..360 by 5 {
      var carving = Carving(rock, block)
      toward_step = Vector.toward(F64(degrees).to_radians())
      is_broken = carving.strike(blow(block, impact, 1, corner, toward_step))
      expect is_broken == rock.breaks(impact, angle)
      expect carving.stone().covers(tip) == not is_broken
      expect is_all_cracked(carving)
      expect carving.chips.all(chip => chip.shard.has(polygon.in_meters(tip)))
    }
  }
}

test "a pebble's corner breaks, and so does a tip that's thinner than a millimeter" {
  block = shape([(0, 0), (20, 0), each((10, 20), (224, 20))])
  var carving = Carving(:sandstone, block)
  expect carving.strike(blow(block, 70, toward_step: Vector(0.0, 1.0)))
  expect not carving.stone().covers(block.corners[2])
  expect is_all_cracked(carving)
}

test "a sliver's corner breaks, though rounding spoils every crack" {
  block = shape([(0, 0), (-1, -1), (20, 0), (2, 1)])
  var carving = Carving(:sandstone, block)
  hit = blow(block, 600, corner: 1)
  expect crack(block, hit, :sandstone) is none and carving.strike(hit)
  expect carving.stone() == shape([(0, 0), (20, 0), (2, 1)])
  expect carving.chips[0].shard == polygon.of(shape([(0, 0), (-1, -1), (20, 0)]))
}

test "the last resort draws just the piece that it takes" {
  block = each(square(), shape([(0, 0), (900, 0), (0, 600)]))
  (left, shard) = snap(block, each(0..3)) else panic("the corner held")
  expect polygon.area(shard).is_near(F64(block.doubled_area - left.doubled_area) / 2e6, 1e-9)
}

test "in a real game each chip is a crack, and the piece that's drawn is what was lost" (
  order: Order,
  throws: [Throw; 3],
) {
  set_time_limit(2m)
  carving = played(order, bare_then_dressed(throws)).carving
  expect is_all_cracked(carving)
  for chip in carving.chips {
    expect chip.shard.has(polygon.in_meters(chip.blow.corner))

    // Rounding moves a break by up to 3 mm, and no break is 2 m long.
    expect polygon.area(chip.shard).is_near(F64(chip.doubled_area) / 2e6, 0.006)
  }
}
