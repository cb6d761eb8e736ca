// One trip down the stair. It's worked out in full when the stone is let go, and then played back.
import ./apprentice { Apprentice }
import ./body { Body, Pose }
import ./carving { Blow, Carving, a_struck_corner_is_kept_or_lost, an_answer_lasts, is_measured_on }
import ./contact { Contact }
import ./dressing { Dressing }
import ./outline { Outline }
import ./rock { corner_angle }
import ./stair { StepNumber }
import ./throw { Throw }
import ./vector { Vector }
import ./yard { Phase }

pub const ticks_per_second = 240
pub const tick_seconds = 1.0 / F64(ticks_per_second)

// A stone that grazes a step can slam down a few ticks later. To the eye, that's all one landing.
pub const landing_ticks = ticks_per_second / 10

// No descent should come near this, but it keeps a stone that's stuck from freezing the page.
pub const most_ticks = 90 * ticks_per_second

// `jolt` is how much the stone's velocity changed in this tick.
pub data Frame { pose: Pose, apprentice: Apprentice, jolt: F64 = 0.0 }

// Gives a frame for each tick, of which the first is numbered `start`.
pub fn descend(edit carving: Carving, throw: Throw, start: Size) -> List<Frame> {
  proved require every chip in carving.chips { 0 < chip.blow.tick < start }
  claim result.size > 0
  claim carving.continues(old carving)
  claim every chip in carving.chips { 0 < chip.blow.tick < start + result.size }
  claim every at in (old carving.chips.size)..carving.chips.size {
    carving.chips[at].blow.tick > start and throw.dressing.on(carving.chips[at].blow.step) != :straw
  }

  var stone = throw.launch(carving.stone())
  var helper = Apprentice {}
  var frames: List<Frame> = [Frame { pose: stone.pose(), apprentice: helper }]
  var phase = Phase.tumbling
  while frames.size < most_ticks and phase != :at_rest {
    (middle, velocity) = (stone.middle, stone.velocity)
    tick = start + frames.size
    _ = advance(edit stone, edit helper, edit carving, throw.dressing, tick, phase: phase)
    jolt = (stone.velocity - velocity).length()
    frames.push(Frame { pose: stone.pose(), apprentice: helper, jolt })
    phase = phase.next(stone, stone.middle - middle, tick_seconds)
  }

  frames
}

// Moves on by one tick, and returns a bare or iron step that the stone touched, if there was one.
pub fn advance(
  edit stone: Body,
  edit helper: Apprentice,
  edit carving: Carving,
  dressing: Dressing,
  tick: Int,
  phase: Phase = :tumbling,
) -> StepNumber? {
  proved require tick > 0 and every chip in carving.chips { 0 < chip.blow.tick < tick }
  proved require stone.is_shaped_as(carving.stone())
  claim every chip in carving.chips { 0 < chip.blow.tick <= tick }
  claim carving.continues(old carving)
  claim every at in (old carving.chips.size)..carving.chips.size {
    carving.chips[at].blow.tick == tick and dressing.on(carving.chips[at].blow.step) != :straw
  }

  // What takes the next step is the stone that's left.
  claim stone.is_shaped_as(carving.stone())

  stone.fly(tick_seconds)
  contacts = stone.contacts()

  // All the blows are measured before any chips the stone.
  striking = if phase == :tumbling { contacts[..] } else { [] }
  blows = blows_from(striking, stone, carving.stone(), dressing, tick)
  stone.bounce(contacts)
  strike_all(edit stone, edit carving, blows, tick)
  helper.follow(stone, tick_seconds)
  if phase == :tumbling { helper.shove(edit stone, tick_seconds) }
  yard.slow(edit stone, phase, tick_seconds)
  contacts
    .filter_map(touch => StepNumber.of(touch.floor))
    .first_where(step => dressing.on(step) != :straw)
}

// The hardest blow goes first, and equal ones keep their order.
fn strike_all(edit stone: Body, edit carving: Carving, blows: [Blow], tick: Int) {
  proved require every chip in carving.chips { chip.blow.tick < tick }
  proved require every blow in blows { blow.tick == tick and is_measured_on(blow, carving.stone()) }
  proved require stone.is_shaped_as(carving.stone())
  spec landed = old carving
  claim stone.is_shaped_as(carving.stone())
  claim carving.continues(landed)
  claim every at in landed.chips.size..carving.chips.size { carving.chips[at].blow.tick == tick }

  // Every corner that's struck hard enough breaks away, and nothing else makes a chip.
  claim every blow in blows { carving.has_answered(blow) }
  claim every at in landed.chips.size..carving.chips.size {
    any blow in blows { identical(carving.chips[at].blow, blow) }
  }

  hardest_first = blows.sorted_by(blow => -blow.impact)
  for turn, blow in hardest_first {
    invariant carving.continues(landed)
    invariant every done in 0..turn { carving.has_answered(hardest_first[done]) }
    invariant every at in landed.chips.size..carving.chips.size {
      any given in blows { identical(carving.chips[at].blow, given) }
    }

    invariant carving.stone_before(tick) == landed.stone()
    invariant every at in landed.chips.size..carving.chips.size {
      carving.chips[at].blow.tick == tick
        and (turn == hardest_first.size
          or carving.chips[at].blow.impact >= hardest_first[turn].impact)
    }

    spec before = carving
    proof a_struck_corner_is_kept_or_lost(carving, blow)
    is_broken = carving.strike(blow)
    prove carving.has_answered(blow)
    prove every done in 0..turn { carving.has_answered(hardest_first[done]) } by {
      an_answer_lasts(before, carving, hardest_first[done])
    }

    if is_broken { stone.reshape(carving.stone()) }
  }
}

fn blows_from(
  contacts: [Contact],
  stone: Body,
  outline: Outline,
  dressing: Dressing,
  tick: Int,
) -> List<Blow> {
  claim every blow in result { blow.tick == tick and is_measured_on(blow, outline) }
  claim every blow in result { dressing.on(blow.step) != :straw }

  contacts.filter_map(touch => blow_from(touch, stone, outline, dressing, tick))
}

// Only a numbered step strikes a blow, since the loft is wood and the yard is soft. So is straw.
fn blow_from(
  touch: Contact,
  stone: Body,
  outline: Outline,
  dressing: Dressing,
  tick: Int,
) -> Blow? {
  claim if result is some(blow) {
    blow.tick == tick and blow.step == touch.floor and is_measured_on(blow, outline)
  }

  // Every corner that meets a step gets a blow, unless there's straw between them.
  claim (result is not none)
    == (touch.corner is not none and 1 <= touch.floor <= 24 and dressing.on(touch.floor) != :straw)
  claim if result is some(blow) {
    speed = impact_of(touch, stone)
    blow.impact == (if dressing.on(blow.step) == :iron { speed + speed / 2 } else { speed })
  }

  corner = try touch.corner
  step = try StepNumber.of(touch.floor)
  impact = match dressing.on(step) {
    :bare => impact_of(touch, stone)
    :straw => return none
    :iron => impact_of(touch, stone) * 3 / 2
  }

  Blow {
    tick,
    step,
    corner: outline.corners[corner],
    angle: corner_angle(outline, corner),
    impact,
    toward_step: -touch.normal.turned(Vector.toward(-stone.angle)),
  }
}

fn impact_of(touch: Contact, stone: Body) -> Int {
  (stone.closing_speed(touch) * 100.0).to_int_clamped(0, 10_000)
}
