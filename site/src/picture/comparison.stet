// The stone by itself, inside the outline of its block, with the order chalked over it.
import browser
import ../rules/body { Pose }
import ../rules/carving { Carving }
import ../rules/polygon
import ../rules/vector { Vector }
import ./boulder
import ./paint { Pen, border, chalk, fill, prepare }

pub fn draw(pen: Pen, carving: Carving, chip_count: Int, pattern: [Vector], angle: F64) {
  // A wedge's chalk line can reach well past its block.
  var meters_across = 1.85
  for point in pattern { meters_across = max(meters_across, 2.1 * point.length()) }

  size = prepare(pen)
  pen.translate(size.x / 2.0, size.y / 2.0)
  pen.scale(size.x / meters_across, size.x / meters_across)
  middle = polygon.center(polygon.of(carving.stone_after(chip_count)))
  pose = Pose { origin: Vector {}, middle: middle.turned(Vector.toward(angle)), angle }
  fill(pen, pose.place(polygon.of(carving.block)), "#3d3352")
  boulder.draw(pen, carving, chip_count, pose)
  draw_pattern(pen, pose.place(pattern))
}

pub fn draw_pattern(pen: Pen, pattern: [Vector]) {
  border(pen, pattern, "#18132260", 0.032)
  border(pen, pattern, chalk, 0.016)
}
