import ./helpers { shape, square }
import ./stair

fn energy(body: Body) -> F64 {
  moving = body.velocity.dot(body.velocity) + body.shape.inertia * body.spin * body.spin
  moving / 2.0 - gravity * body.middle.y
}

test "a block that's dropped in the yard comes to rest on a face" (tilt: u8) {
  ground = Vector(40.0, stair.level_at(40.0))
  var body = Body(square(), ground - Vector(0.0, 2.0), F64(tilt), Vector {}, 0.0)
  at_first = energy(body)
  for _ in 0..1200 {
    body.fly(1.0 / 240.0)
    body.bounce(body.contacts())
    expect energy(body) <= at_first
  }

  expect body.middle.y.is_near(ground.y - 0.5, 0.005)
  expect body.velocity.length() < 0.05
}

test "a chip doesn't move the rest of the stone" {
  var body = Body(square(), Vector(3.0, 1.0), 0.7, Vector {}, 0.0)
  body.reshape(shape([(-500, -500), (500, -500), (500, 500)]))
  expect (body.pose().origin - Vector(3.0, 1.0)).length() < 1e-9
}
