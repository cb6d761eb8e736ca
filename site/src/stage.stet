// The big canvas, which shows the moment that the workshop is at.
import browser
import ./gestures
import ./picture/aiming
import ./picture/boulder
import ./picture/camera { Camera }
import ./picture/comparison
import ./picture/covers
import ./picture/debris
import ./picture/overview
import ./picture/paint { Pen, prepare }
import ./picture/people
import ./picture/scene
import ./rules/apprentice { Apprentice }
import ./rules/replay { descents_per_block }
import ./rules/stair
import ./rules/vector { Vector }
import ./workshop
import ./workshop/playback
import ./workshop/preview
import ./workshop/setup

const picture_id = "tower"

// Scrolls only if some of the picture is off the screen.
pub fn bring_into_view() { Window.scroll_into_view(picture_id) }

fn animate(canvas: HTMLCanvasElement) {
  pen = canvas.get_context("2d") else return
  var lens = camera.on_loft, last_clock = 0.0
  loop {
    clock = (await Window.next_frame()) / 1000.0

    // With reduced motion, the camera cuts where it would sweep, and the scenery keeps still.
    if Window.matches_media("(prefers-reduced-motion: reduce)") {
      lens = subject()
      draw(pen, lens, 0.0)
    } else {
      lens.ease_toward(subject(), clock - last_clock)
      draw(pen, lens, clock)
    }

    last_clock = clock
  }
}

fn draw(pen: Pen, lens: Camera, clock: F64) {
  screen = prepare(pen)
  pen.save()
  scene.draw_tower(pen, screen, lens, clock)
  covers.draw(pen, workshop.dressing)
  draw_onlookers(pen, clock)
  if workshop.is_aiming { draw_aim(pen) } else { draw_descent(pen) }
  debris.draw(pen, workshop.history, playback.playhead)
  pen.restore()
  if not workshop.is_finished { draw_overview(pen, screen) }
}

fn draw_overview(pen: Pen, screen: Vector) {
  overview.draw_map(pen, screen, workshop.dressing)
  if workshop.is_aiming and preview.landing is some(landing) {
    overview.mark_landing(pen, landing.lowest_step())
  }

  overview.mark_chips(pen, workshop.history, playback.chip_count)
  overview.mark_stone(pen, workshop.pose.middle)
}

fn subject() -> Camera {
  if workshop.is_aiming { return camera.on_loft }
  if workshop.is_finished { return camera.on_yard }
  camera.following(workshop.pose.middle)
}

fn draw_onlookers(pen: Pen, clock: F64) {
  is_pleased = workshop.is_finished and workshop.verdict is :sold(_)
  people.draw_sculptor(pen, clock)
  people.draw_customer(
    pen,
    workshop.order,
    if is_pleased { (clock * 5.0).sin().abs() } else { 0.0 },
  )
}

fn draw_aim(pen: Pen) {
  people.draw_apprentice(pen, Apprentice {})
  pose = workshop.pose
  if preview.landing is some(landing) { aiming.draw_landing(pen, playback.stone, landing) }
  aiming.draw_hoist(pen, is_loaded: true)
  boulder.draw(pen, workshop.history.carving, playback.chip_count, pose)
  if preview.landing is some(landing) { aiming.mark_chips(pen, landing, pose) }
  comparison.draw_pattern(pen, pose.place(workshop.fit.pattern))
  aiming.draw_arrows(pen, setup.aim)
}

fn draw_descent(pen: Pen) {
  frame = workshop.history.frames[playback.tick]
  aiming.draw_hoist(pen, is_loaded: false)

  // By the time of the verdict, the apprentice has caught up, or made way if the stone rocked back.
  beside = Apprentice { x: min(frame.pose.middle.x, stair.bedding_edge) - 0.9 }
  helper = if workshop.is_finished { beside } else { frame.apprentice }
  people.draw_apprentice(pen, helper)
  boulder.draw(pen, workshop.history.carving, playback.chip_count, frame.pose)
  if workshop.is_finished {
    comparison.draw_pattern(pen, frame.pose.place(workshop.fit.pattern))
  }
}

pub view Stage() {
  <div class="stage">
    <canvas
      id={picture_id}
      role="img"
      aria-label="The stone, and the tower's {stair.step_count} numbered steps"
      class.aiming={workshop.is_aiming}
      on.pointerdown={gestures.press(event)}
      on.pointermove={gestures.move(event)}
      on.pointerup={gestures.release(event)}
      on.pointercancel={gestures.cancel(event)}
      on.mount={await animate(element)}
    ></canvas>
    <p class="caption" role="status">
      if playback.mode is :replaying | :paused { "Replay: " }
      "Descent {workshop.descent_number} of {descents_per_block}"
    </p>
    if playback.mode != :between {
      <button class="corner" on.click={playback.stop()}>
        if playback.mode == :descending { "Skip to the bottom" } else { "Leave the replay" }
      </button>
    }
  </div>
}
