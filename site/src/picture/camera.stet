import ../rules/vector { Vector }

// The camera shows at least `span` meters across and down, around `center`.
pub data Camera { center: Vector, span: Vector }

// This takes in the loft, and the furthest step that a throw can reach.
pub const on_loft = Camera { center: Vector(1.3, -0.05), span: Vector(9.4, 6.0) }

pub fn Camera.pixels_per_meter(self, screen: Vector) -> F64 {
  min(screen.x / @span.x, screen.y / @span.y)
}

pub fn Camera.to_world(self, pixel: Vector, screen: Vector) -> Vector {
  @center + (pixel - screen / 2.0) / @pixels_per_meter(screen)
}
