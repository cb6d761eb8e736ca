// A small diamond that stands on its last corner, at this point.
fn diamond(x: F64, y: F64) -> List<Vector> {
  [Vector(x - 0.1, y - 0.1), Vector(x, y - 0.2), Vector(x + 0.1, y - 0.1), Vector(x, y)]
}

// Step 3 runs from 1.8 m to 2.7 m across, and slopes from 1.116 m to 1.224 m down.
test "a corner that sinks into a tread is pushed up by that step" {
  expect all(diamond(2.2, 1.16)).is_empty()
  [contact] = all(diamond(2.2, 1.17)) else panic("expected one contact")
  expect contact.floor == 3 and contact.corner == 3 and contact.normal == Vector(0.12, -1.0).unit()
}

test "a corner that backs into a riser is pushed forward by the step above" {
  [contact] = all(diamond(2.79, 1.5)) else panic("expected one contact")
  expect contact.floor == 3 and contact.corner == 0 and contact.normal == Vector(1.0, 0.0)
}

test "a nose under the middle of a face touches no corner" {
  slab = [Vector(2.3, 0.83), Vector(3.1, 0.83), Vector(3.0, 1.53)]
  [contact] = all(slab) else panic("expected one contact")
  expect contact.floor == 3 and contact.corner is none
  expect contact.normal.x > 0.7 and contact.normal.y < -0.7
}

test "a nose doesn't hook a thin tip that has sunk past it" {
  sliver = [Vector(2.6, 1.222), Vector(3.4, 1.222), Vector(3.4, 1.3)]
  expect all(sliver).all(contact => contact.normal.y < 0.0)
}
