// Which moment of the block's history is shown, and how the stone is at that moment.
import ../rules/carving { Chip }
import ../rules/descent { ticks_per_second }
import ../sound
import ../workshop

// Between descents, the stone hangs in the loft, or lies in the yard once it's finished.
pub type Mode = between | descending | replaying | paused

// The picture stays in the yard after the stone has stopped, until the dust has settled.
const lingering_ticks = 240

pub var mode = Mode.between
pub var is_slow = false

// How far the descent or the replay has got, in ticks.
var progress = 0.0

live end = F64(workshop.history.last_tick() + lingering_ticks)

// When there's no descent or replay, the page shows the end of all that has happened.
pub live playhead = if @mode == :between { @end } else { @progress }
pub live tick = @playhead.to_int_clamped(0, workshop.history.last_tick())
pub live can_replay = @mode != :descending and not workshop.history.descents.is_empty()

pub live chip_count = workshop.history.chips_by(@tick)
pub live stone = workshop.history.carving.stone_after(@chip_count)

// A descent is worked out ahead of time, but its chips stay secret until they've been watched.
live seen_count = if @mode == :descending {
  @chip_count
} else {
  workshop.history.carving.chips.size
}

pub live seen_chips: List<Chip> = workshop.history.carving.chips[..@seen_count]

pub fn play_descent(start: Int) {
  @progress = F64(start)
  @mode = :descending
  sound.wake()
}

pub fn stop() { @mode = :between }

pub fn pause_at(moment: Int) {
  if not @can_replay { return }
  @progress = F64(moment)
  @mode = :paused
}

pub fn play_or_pause() {
  if not @can_replay { return }
  if @mode == :replaying {
    @mode = :paused
  } else {
    if @tick == workshop.history.last_tick() { @progress = 0.0 }
    @mode = :replaying
    sound.wake()
  }
}

pub fn toggle_slow_motion() { @is_slow = not @is_slow }

task play {
  run while @mode == :descending or @mode == :replaying

  var last_frame = await Window.next_frame()
  while @playhead < @end {
    now = await Window.next_frame()

    // A hidden tab gets no frames, so a long gap counts as a short one.
    seconds = min(now - last_frame, 250.0) / 1000.0
    last_tick = @tick
    @progress += seconds * F64(ticks_per_second) * (if @is_slow { 0.25 } else { 1.0 })
    sound.play(workshop.history, last_tick, @tick)
    last_frame = now
  }

  stop()
}
