const triangle: List<Vector> = [Vector(0.0, 0.0), Vector(6.0, 0.0), Vector(0.0, 3.0)]

expect area(triangle) == 9.0
expect center(triangle) == Vector(2.0, 1.0)
expect centered(triangle)[1] == Vector(4.0, -1.0)
expect inertia(centered(triangle)) == 2.5

test "a clip keeps what's behind its line" {
  expect area(clip(triangle, Vector(1.0, 0.0), 4.0)) == 8.0
  expect clip(triangle, Vector(1.0, 0.0), 6.0) == triangle
  expect clip(triangle, Vector(1.0, 0.0), -1.0).is_empty()
}
