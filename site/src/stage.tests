import test_tabs { BrowserTab, TestColor, css, wait }
import ./playing { aim, choose, lay, open_game, pixel_of, throw_all, throw_and_skip }
import ./rules/forecast { first_landing }
import ./rules/helpers { dressed, fine_wheel, played, steps, toss }
import ./rules/orders { Order }
import ./rules/polygon
import ./rules/survey { nose_of }
import ./rules/throw { Throw }
import ./rules/vector { Vector }

with test_tabs

fn color(tab: BrowserTab, place: Vector, shot: Camera) -> TestColor {
  pixel = pixel_of(tab, place, shot)
  tab.color_at(css("#tower"), pixel.x, pixel.y)
}

// This looks beside each tag's number, for the first descent's gold.
fn tags_under(tab: BrowserTab, step: Int, shot: Camera) -> Int {
  [0.52, 0.85, 1.18].count(drop => {
    color(tab, stair.nose(step) + Vector(-0.35, drop), shot)
      == TestColor { r: 255, g: 194, b: 71, a: 255 }
  })
}

// Near a tip, the red border is blended over the red fill, and that can round a channel down by
// one.
fn is_red(tab: BrowserTab, place: Vector) -> Bool {
  seen = color(tab, place, camera.on_loft)
  seen.r == 255 and seen.g is 69 | 70 and seen.b is 53 | 54
}

// Aims a fresh block, and says which of these corners are red where it lands.
fn red_corners(tab: BrowserTab, order: Order, throw: Throw, corners: [Vector]) -> List<Bool> {
  choose(tab, order.customer)
  aim(tab, throw.tilt, throw.speed, throw.spin)
  wait(400ms)
  landing = first_landing(played(order, []), throw) else panic("no landing")
  tips = landing.pose.place(corners.map(corner => corner * 0.97))
  tips.map(tip => is_red(tab, tip))
}

test "the corner that will break is red, both on the hoist and where it lands" {
  history = played(:miller, [toss(120, 49, -35)])
  chip = history.carving.chips[0]
  tab = open_game()
  aim(tab, 120, 49, -35)
  wait(400ms)
  for pose in [history.frames[0].pose, history.frames[chip.blow.tick].pose] {
    tip = pose.place([polygon.in_meters(chip.blow.corner)])[0]
    inside = tip + (pose.middle - tip) * 0.12
    expect color(tab, inside, camera.on_loft) == TestColor { r: 255, g: 70, b: 54, a: 255 }
  }
}

test "a corner that will be struck from behind is red" {
  (order, throw, tip) = each(
    (Order.admiral, Throw { tilt: 68, speed: 32, spin: 100 }, Vector(0.76, 0.28)),
    (Order.giant, Throw { tilt: -38, speed: 4, spin: 120 }, Vector(-0.72, -0.47)),
  )
  expect red_corners(open_game(), order, throw, [tip]) == [true]
}

test "two corners that land together are both red, and each gets a tag" {
  tab = open_game()
  tab.set_reduced_motion(true)
  corners = polygon.of(Order.abbot.block())
  expect red_corners(tab, :abbot, Throw { tilt: 14, speed: 35, spin: 20 }, corners)
    == [false, false, true, true, false]
  throw_and_skip(tab, 14, 35, 20)
  wait(400ms)
  expect tags_under(tab, 3, camera.on_loft) == 2
}

test "two chips that break together, or a tick apart, each get a label" {
  throw = each(Throw { tilt: -115, speed: 35, spin: 20 }, Throw { tilt: -14, speed: 33, spin: 72 })
  history = played(:carter, [throw])
  (first, second) = (history.carving.chips[0], history.carving.chips[1])
  origin = polygon.center(history.frames[first.blow.tick].pose.place(first.shard))
  shot = camera.following(history.frames[second.blow.tick].pose.middle)
  tab = open_game()
  tab.set_reduced_motion(true)
  choose(tab, "Carter")
  throw_all(tab, [throw])
  tab.click("Show chip 2")
  wait(400ms)

  // This looks beside each label's words, for its dark backing against the sky.
  is_dark = [1.6, 1.98, 2.36].map(up => color(tab, origin + Vector(0.95, -up), shot).r < 100)
  expect is_dark == [true, true, false]
}

test "a chip leaves the stone and gets one tag at its own tick, and not before" {
  set_time_limit(2m)
  history = played(:miller, [toss(120, 49, -35)])
  expect history.carving.chips[..3].map(chip => chip.blow.step) == [4, 5, 8]
  chip = history.carving.chips[2]
  tab = open_game()
  tab.set_reduced_motion(true)
  tab.resize(1200, 1000)
  throw_and_skip(tab, 120, 49, -35)
  wait(400ms)
  expect [3, 4, 5, 6].map(step => tags_under(tab, step, camera.on_loft)) == [0, 1, 1, 0]

  // Going over the same moment again mustn't add a second tag.
  for tick in [chip.blow.tick, chip.blow.tick - 1, chip.blow.tick] {
    tab.type("Moment in the replay", "{tick}")
    wait(400ms)
    pose = history.frames[tick].pose
    shot = camera.following(pose.middle)
    is_broken = tick == chip.blow.tick
    tags = [7, 8, 9, 10].map(step => tags_under(tab, step, shot))
    expect tags == [0, if is_broken { 1 } else { 0 }, 0, 0]

    // A shard flashes white as it breaks, and until then it's orange like the rest. This looks off
    // its center, where the grit starts.
    corners = pose.place(chip.shard)
    shard = color(tab, polygon.center(corners) * 0.7 + corners[0] * 0.3, shot)
    expect if is_broken { shard.b == 224 } else { shard.r > shard.b + 60 }
  }
}

// What's drawn on each of the first four steps, which has to be the same on its tread and riser.
fn covers_seen(tab: BrowserTab, shot: Camera) -> List<Text> {
  wait(400ms)
  steps(1, 4).map(step => {
    faces = [Vector(-0.42, -0.01), Vector(-0.04, 0.13)].map(offset => {
      seen = color(tab, nose_of(step) + offset, shot)
      if seen.b > 190 { "iron" } else if seen.r > 175 and seen.b < 105 { "straw" } else { "bare" }
    })

    if faces[0] == faces[1] { faces[0] } else { faces.join(" and ") }
  })
}

test "straw and iron are drawn on their steps, and the replay has each descent's own" {
  set_time_limit(2m)
  first = dressed(toss(-20, 60, 20), straw: [1, 4], iron: [2])
  history = played(:miller, [first, dressed(toss(-20, 60, 20), straw: [2], iron: [3])])
  tab = open_game()
  tab.set_reduced_motion(true)
  tab.resize(1280, 1100)
  aim(tab, -20, 60, 20)
  lay(tab, "Straw", [1, 4])
  lay(tab, "Iron", [2])
  expect covers_seen(tab, camera.on_loft) == ["straw", "iron", "bare", "straw"]
  throw_and_skip(tab, -20, 60, 20)
  expect covers_seen(tab, camera.on_loft) == ["bare", "bare", "bare", "bare"]
  lay(tab, "Straw", [2])
  lay(tab, "Iron", [3])
  throw_and_skip(tab, -20, 60, 20)
  tab.reload()
  replayed = history.descents.map(trip => {
    tab.type("Moment in the replay", "{trip.start + 70}")
    covers_seen(tab, camera.following(history.frames[trip.start + 70].pose.middle))
  })

  expect replayed == [["straw", "iron", "bare", "straw"], ["bare", "straw", "iron", "bare"]]
}

test "the red part shows on the hoist, though the landing is far out of sight" {
  history = played(:miller, [dressed(toss(-20, 35, 20), straw: steps(1, 15))])
  tab = open_game()
  lay(tab, "Straw", steps(1, 15))
  wait(400ms)
  shard = history.frames[0].pose.place(history.carving.chips[0].shard)
  expect is_red(tab, polygon.center(shard))
}

test "a descent that's set up again is drawn with its covers and its red part" {
  set_time_limit(2m)
  throw = dressed(toss(-20, 35, 20), straw: [1, 4], iron: [3])
  history = played(:miller, [throw, throw])
  start = history.descents[1].start
  chip = history.carving.chips[history.chips_by(start)]
  red_spot = polygon.center(history.frames[start].pose.place(chip.shard))
  tab = open_game()
  tab.set_reduced_motion(true)
  lay(tab, "Straw", [1, 4])
  lay(tab, "Iron", [3])
  throw_and_skip(tab, -20, 35, 20)
  aim(tab, 90, 10, -100)
  wait(400ms)
  expect color(tab, red_spot, camera.on_loft).g > 70
  tab.click("Set up again: descent 1")
  expect covers_seen(tab, camera.on_loft) == ["straw", "bare", "iron", "straw"]
  expect is_red(tab, red_spot)
}

test "a customer stands on the yard, even when they're pleased" {
  set_time_limit(2m)
  tab = open_game()
  throw_all(tab, fine_wheel)
  wait(3s)
  toe = Vector(stair.bedding_edge + 3.26, stair.level_at(stair.bedding_edge) + 0.03)
  for _ in 0..4 {
    wait(200ms)
    expect color(tab, toe, camera.on_yard) == TestColor { r: 0x4a, g: 0x2c, b: 0x20, a: 255 }
  }
}
