// The evening outside the tower. It's drawn in screen pixels, and barely moves with the camera.
import browser
import ../rules/vector { Vector }
import ./paint { Pen, disc, fill, glow, line, noise }

const hill_colors: List<Text> = ["#c9797a", "#96607a", "#64496b"]

pub fn draw(pen: Pen, screen: Vector, viewpoint: Vector, clock: F64) {
  horizon = screen.y * (0.42 + 0.016 * viewpoint.y)
  air = pen.create_linear_gradient(0, 0, 0, horizon)
  air.add_color_stop(0, "#3d4a86")
  air.add_color_stop(0.55, "#c47a8c")
  air.add_color_stop(1, "#ffc88a")
  pen.fill_style = air
  pen.fill_rect(0, 0, screen.x, screen.y)

  sun = Vector(screen.x * 0.92, horizon - screen.y * 0.11)
  glow(pen, sun, screen.y * 0.5, 0.6)
  disc(pen, sun, screen.y * 0.055, "#fff0c4")
  for cloud in 0..7 {
    draw_cloud(pen, screen, cloud, clock * 4.0 - viewpoint.x * 6.0)
  }

  for layer, color in hill_colors {
    fill(pen, hills(screen, horizon, F64(layer), viewpoint.x), color)
  }
}

fn draw_cloud(pen: Pen, screen: Vector, cloud: Int, drift: F64) {
  lane = screen.x + 400.0
  x = (noise(cloud, 1) * lane + drift).floor_mod(lane) - 300.0
  start = Vector(x, screen.y * (0.04 + 0.035 * F64(cloud)))
  length = Vector(screen.y * (0.12 + 0.2 * noise(cloud, 2)), 0.0)
  lower = start + length * 0.35 + Vector(0.0, screen.y * 0.016)
  line(pen, [start, start + length, lower, lower + length], "#ffe3d02e", screen.y * 0.022)
}

fn hills(screen: Vector, horizon: F64, layer: F64, pan: F64) -> List<Vector> {
  var ridge: List<Vector> = [screen, Vector(0.0, screen.y)]
  for at in 0..=60 {
    x = screen.x * F64(at) / 60.0
    along = (x + pan * (5.0 + 7.0 * layer)) / screen.y * 5.0 + layer * 2.1
    height = 0.025 * along.sin() + 0.012 * (along * 2.3).sin()
    ridge.push(Vector(x, horizon + screen.y * (layer * 0.065 - 0.03 + height)))
  }

  ridge
}
