// A stone in motion. Its mass is taken to be 1, since the stair never moves.
import ./contact { Contact }
import ./outline { Outline }
import ./polygon
import ./vector { Vector }

pub const gravity = 9.8
const friction = 0.6
const bounciness = 0.3

// Slower landings don't bounce, or the stone would never lie still.
const least_bounce_speed = 1.0

// Where a stone is. `origin` is that of its own frame, and `middle` is its center of mass.
pub data Pose { origin: Vector, middle: Vector, angle: F64 }

pub fn Pose.place(self, corners: [Vector]) -> List<Vector> {
  heading = Vector.toward(@angle)
  corners.map(corner => @origin + corner.turned(heading))
}

type Shape { corners: List<Vector>, center: Vector, inertia: F64 }

fn Shape.new(stone: Outline) -> Shape {
  corners = polygon.of(stone)
  inertia = polygon.inertia(polygon.centered(corners))
  Shape { center: polygon.center(corners), corners, inertia }
}

pub type Body {
  shape: Shape,
  pub readonly middle: Vector,
  pub readonly angle: F64,
  pub velocity: Vector,
  pub spin: F64,
}

pub fn Body.new(stone: Outline, middle: Vector, angle: F64, velocity: Vector, spin: F64) -> Body {
  Body { shape: Shape(stone), middle, angle, velocity, spin }
}

// Its corners, balance and inertia are all those of this outline.
pub spec fn Body.is_shaped_as(self, stone: Outline) -> Bool { identical(@shape, Shape(stone)) }

pub fn Body.pose(self) -> Pose {
  origin = @middle - @shape.center.turned(Vector.toward(@angle))
  Pose { origin, middle: @middle, angle: @angle }
}

pub fn Body.corners(self) -> List<Vector> { @pose().place(@shape.corners) }
pub fn Body.contacts(self) -> List<Contact> { contact.all(@corners()) }

pub fn Body.fly(edit self, seconds: F64) {
  @velocity.y += gravity * seconds
  @middle += @velocity * seconds
  @angle += @spin * seconds
}

pub fn Body.is_slower_than(self, speed: F64) -> Bool {
  @velocity.length() + @spin.abs() * @shape.inertia.sqrt() < speed
}

fn Body.velocity_at(self, point: Vector) -> Vector {
  @velocity + (point - @middle).quarter_turn() * @spin
}

pub fn Body.closing_speed(self, touch: Contact) -> F64 {
  -@velocity_at(touch.point).dot(touch.normal)
}

// After a chip, the center of mass shifts, and the stone that's left goes on as it was.
pub fn Body.reshape(edit self, stone: Outline) {
  shape = Shape(stone)
  middle = @pose().origin + shape.center.turned(Vector.toward(@angle))
  @velocity = @velocity_at(middle)
  @middle = middle
  @shape = shape
}

// The impulses that one contact has given so far, and the speed that it should part at.
type Push { touch: Contact, rebound: F64, support: F64 = 0.0, grip: F64 = 0.0 }

// The contacts take turns to correct their impulses, until they agree.
pub fn Body.bounce(edit self, contacts: [Contact]) {
  var pushes = contacts.map(touch => {
    speed = @closing_speed(touch)
    Push { touch, rebound: if speed > least_bounce_speed { speed * bounciness } else { 0.0 } }
  })

  for _ in 0..6 {
    for edit push in pushes { @correct(edit push) }
  }

  // A little overlap is left, so that a stone at rest keeps its contacts.
  deepest = contacts.max_by(touch => touch.depth) else return
  @middle += deepest.normal * max(deepest.depth - 0.002, 0.0) * 0.6
}

fn Body.correct(edit self, edit push: Push) {
  (point, normal) = (push.touch.point, push.touch.normal)
  support = max(push.support + @impulse_for(push.rebound, point, normal), 0.0)
  @apply(normal * (support - push.support), point)
  push.support = support

  along = normal.quarter_turn()
  grip =
    (push.grip + @impulse_for(0.0, point, along)).clamp(-friction * support, friction * support)
  @apply(along * (grip - push.grip), point)
  push.grip = grip
}

// The impulse that would give a point this speed in this direction.
fn Body.impulse_for(self, speed: F64, point: Vector, direction: Vector) -> F64 {
  lever = (point - @middle).cross(direction)
  (speed - @velocity_at(point).dot(direction)) / (1.0 + lever * lever / @shape.inertia)
}

pub fn Body.apply(edit self, impulse: Vector, point: Vector) {
  @velocity += impulse
  @spin += (point - @middle).cross(impulse) / @shape.inertia
}
