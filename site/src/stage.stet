// The big canvas.
import browser
import ./picture/boulder
import ./picture/camera
import ./picture/paint { prepare }
import ./picture/scene
import ./rules/carving { Carving }
import ./rules/orders { Order }
import ./rules/throw { Throw }

fn animate(canvas: HTMLCanvasElement) {
  pen = canvas.get_context("2d") else return
  work = Carving(:sandstone, Order.miller.block())
  loop {
    clock = (await Window.next_frame()) / 1000.0
    scene.draw_tower(pen, prepare(pen), camera.on_loft, clock)
    boulder.draw(pen, work, 0, Throw {}.launch(work.block).pose())
  }
}

pub view Stage() {
  <canvas id="tower" role="img" aria-label="The tower" on.mount={await animate(element)}></canvas>
}
