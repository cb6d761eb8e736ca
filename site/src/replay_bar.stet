// The controls for going back over the descents so far.
import icons { Icon }
import ./picture/debris
import ./workshop
import ./workshop/playback

pub view ReplayBar() {
  live is_playing = playback.mode == :replaying

  <div class="bar">
    <button disabled={not playback.can_replay} on.click={playback.play_or_pause()}>
      <Icon name={if @is_playing { icons.pause } else { icons.play }}/>
      if @is_playing { "Pause" } else { "Replay" }
    </button>
    <div class="timeline">
      <input
        type="range"
        aria-label="Moment in the replay"
        aria-valuetext="Descent {workshop.descent_number}, after {playback.chip_count.with_noun("chip", "chips")}"
        min="0"
        max={workshop.history.last_tick()}
        disabled={not playback.can_replay}
        value={playback.tick}
        on.input={playback.pause_at(value)}
      />
      <div class="marks">
        for at, chip in playback.seen_chips key at {
          <span
            style.left="{100.0 * F64(chip.blow.tick) / F64(workshop.history.last_tick())}%"
            style.background-color={debris.color_of(workshop.history, chip)}
          ></span>
        }
      </div>
    </div>
    <button aria-pressed={playback.is_slow} on.click={playback.toggle_slow_motion()}>
      <Icon name={icons.snail}/>
      "Slow"
    </button>
  </div>
}
