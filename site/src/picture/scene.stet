// The setting, from the back to the front.
import browser
import ../rules/vector { Vector }
import ./camera { Camera }
import ./flight
import ./paint { Pen }
import ./sky
import ./wall

// Draws all that's behind the stone, and leaves the pen working in meters.
pub fn draw_tower(pen: Pen, screen: Vector, camera: Camera, clock: F64) {
  sky.draw(pen, screen, camera.center, clock)
  scale = camera.pixels_per_meter(screen)
  corner = camera.to_world(Vector {}, screen)
  pen.scale(scale, scale)
  pen.translate(-corner.x, -corner.y)
  wall.draw(pen, corner, camera.to_world(screen, screen), clock)
  flight.draw(pen)
}
