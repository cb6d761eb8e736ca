// A small diamond that stands on its last corner, at this point.
fn diamond(x: F64, y: F64) -> List<Vector> {
  [Vector(x - 0.1, y - 0.1), Vector(x, y - 0.2), Vector(x + 0.1, y - 0.1), Vector(x, y)]
}

// Step 3 runs from 1.8 m to 2.7 m across, and slopes from 1.116 m to 1.224 m down.
test "a corner that sinks into a tread is pushed up by that step" {
  expect all(diamond(2.2, 1.16)).is_empty()
  [contact] = all(diamond(2.2, 1.17)) else panic("expected one contact")
  expect contact.floor == 3 and contact.corner == 3 and contact.normal == Vector(0.12, -1.0).unit()
}

test "a corner that backs into a riser is pushed forward by the step above" {
  [contact] = all(diamond(2.79, 1.5)) else panic("expected one contact")
  expect contact.floor == 3 and contact.corner == 0 and contact.normal == Vector(1.0, 0.0)
}

// The riser of step 3 ends 1.524 m down.
test "a corner that slides down a riser is stopped by the step at its foot" {
  [contact] = all(diamond(2.798, 1.674)).filter(touch => touch.corner == 0) else {
    panic("expected one contact")
  }

  expect contact.floor == 4 and contact.normal == Vector(0.12, -1.0).unit()
  expect contact.depth.is_near(0.05, 0.001)
}

test "a nose under the middle of a face touches no corner" {
  slab = [Vector(2.3, 0.83), Vector(3.1, 0.83), Vector(3.0, 1.53)]
  [contact] = all(slab) else panic("expected one contact")
  expect contact.floor == 3 and contact.corner is none
  expect contact.normal.x > 0.7 and contact.normal.y < -0.7
}

test "a nose doesn't hook a thin tip that has sunk past it" {
  sliver = [Vector(2.6, 1.222), Vector(3.4, 1.222), Vector(3.4, 1.3)]
  expect all(sliver).all(contact => contact.normal.y < 0.0)
}

// A narrow tip that points straight down, at this offset from the nose of step 3.
fn spike(across: F64, down: F64) -> List<Vector> {
  tip = Vector(2.7 + across, 1.224 + down)
  [tip + Vector(-0.3, -0.4), tip + Vector(0.0, -0.4), tip]
}

test "a tip that has sunk past a nose is pushed out by the edge that faces the step" {
  // The tip's far side is a little ahead of the nose, or else hasn't reached it.
  (across, depth) = each((0.005, 0.038), (-0.005, 0.046))
  [contact] = all(spike(across, 0.07)).filter(touch => touch.normal.y < 0.0) else {
    panic("expected one contact that holds it up")
  }

  expect contact.floor == 3 and contact.corner == 2 and contact.depth.is_near(depth, 1e-9)
  expect (contact.normal - Vector(0.8, -0.6)).length() < 1e-9
}

test "a tip that only grazes a nose slips past" { expect all(spike(0.005, 0.03)).is_empty() }

test "a nose that a stone hasn't reached doesn't push it" {
  [contact] = all(diamond(2.5, 1.25)) else panic("expected one contact")
  expect contact.normal == Vector(0.12, -1.0).unit() and contact.point == Vector(2.5, 1.25)
}
