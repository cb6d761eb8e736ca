// How each descent so far was thrown, and how it went.
import widgets/dialog
import ./picture/debris { descent_colors }
import ./rules/descent { tick_seconds }
import ./rules/replay { Descent, descents_per_block }
import ./stage
import ./words
import ./workshop
import ./workshop/playback
import ./workshop/setup

fn outcome(trip: Descent) -> Text {
  seconds = F64(trip.end - trip.start) * tick_seconds
  chips = workshop.history.chips_by(trip.end) - workshop.history.chips_by(trip.start)
  shoves = workshop.history.frames[trip.end].apprentice.shoves
  "{seconds.to_fixed(1)} s, {chips.with_noun("chip", "chips")}, {shoves.with_noun("shove", "shoves")}"
}

fn scrap_block() {
  detail = "Its descents will be lost. You keep any stars that you've earned."
  if await dialog.confirm("Scrap this block?", detail, accept: "Scrap it", decline: "Keep it") {
    workshop.start_over()
  }
}

pub view Descents() {
  live seen = workshop.history.descents.size - (if playback.mode == :descending { 1 } else { 0 })

  <section aria-label="The descents">
    <h2>"Descents"</h2>
    if @seen == 0 {
      <p class="muted">
        "You get three. The same throws and dressing always carve the same stone."
      </p>
    } else {
      <ol>
        for at, trip in workshop.history.descents[..@seen] key at {
          <li style.border-color={descent_colors[at]}>
            <strong>
              "{trip.throw.tilt}°, {words.speed(trip.throw.speed * 10)}, {trip.throw.spin} rpm"
            </strong>
            covers = words.covers(trip.throw.dressing)
            if not covers.is_empty() { <span class="covers">{covers}</span> }
            <small>{outcome(trip)}</small>
            if @seen < descents_per_block { <SetUpButton at={at}/> }
          </li>
        }
      </ol>
      if not workshop.history.is_complete() {
        <button on.click={await scrap_block()}>"Scrap this block"</button>
      }
    }
  </section>
}

view SetUpButton(at: Int) {
  fn press() {
    setup.set_up_again(at)
    stage.bring_into_view()
  }

  <button
    aria-label="Set up again: descent {at + 1}"
    disabled={not workshop.is_aiming}
    on.click={press()}
  >
    "Set up again"
  </button>
}
