import ../rules/stair
import ../rules/vector { Vector }

// The camera shows at least `span` meters across and down, around `center`.
pub data Camera { center: Vector, span: Vector }

// This takes in the loft, and the furthest step that a throw can reach.
pub const on_loft = Camera { center: Vector(1.4, 0.2), span: Vector(9.4, 6.0) }

pub const on_yard = Camera {
  center: Vector(stair.bedding_edge + 1.35, stair.level_at(stair.bedding_edge) - 1.25),
  span: Vector(5.5, 3.5),
}

pub fn Camera.pixels_per_meter(self, screen: Vector) -> F64 {
  min(screen.x / @span.x, screen.y / @span.y)
}

pub fn Camera.to_world(self, pixel: Vector, screen: Vector) -> Vector {
  @center + (pixel - screen / 2.0) / @pixels_per_meter(screen)
}

pub fn following(stone: Vector) -> Camera {
  Camera { center: stone + Vector(0.9, 0.3), span: Vector(6.5, 5.2) }
}

pub fn Camera.ease_toward(edit self, goal: Camera, seconds: F64) {
  share = 1.0 - (-5.0 * seconds).exp()
  @center += (goal.center - @center) * share
  @span += (goal.span - @span) * share
}
