// The controls for going back over the descents so far.
import icons { Icon }
import ./picture/debris
import ./workshop

pub view ReplayBar() {
  live is_playing = workshop.mode == :replaying

  <div class="bar">
    <button disabled={not workshop.can_replay} on.click={workshop.play_or_pause()}>
      <Icon name={if @is_playing { icons.pause } else { icons.play }}/>
      if @is_playing { "Pause" } else { "Replay" }
    </button>
    <div class="timeline">
      <input
        type="range"
        aria-label="Moment in the replay"
        aria-valuetext="Descent {workshop.descent_number}, after {workshop.chip_count.with_noun("chip", "chips")}"
        min="0"
        max={workshop.history.last_tick()}
        disabled={not workshop.can_replay}
        value={workshop.tick}
        on.input={workshop.pause_at(value)}
      />
      <div class="marks">
        for at, chip in workshop.seen_chips key at {
          <span
            style.left="{100.0 * F64(chip.blow.tick) / F64(workshop.history.last_tick())}%"
            style.background-color={debris.color_of(workshop.history, chip)}
          ></span>
        }
      </div>
    </div>
    <button aria-pressed={workshop.is_slow} on.click={workshop.toggle_slow_motion()}>
      <Icon name={icons.snail}/>
      "Slow"
    </button>
  </div>
}
