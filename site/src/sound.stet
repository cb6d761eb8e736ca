// Thuds and cracks, made on the spot.
import browser
import storage
import ./picture/paint { noise }
import ./rules/replay { Replay }

// A stone that's only rolling jolts less than this.
const quietest_jolt = 0.5

live muting = storage.slot("is-muted", false)
pub live is_muted = @muting.value

var audio: AudioContext? = none

pub fn toggle() { @muting.set(not @is_muted) }

// A browser allows sound only if it's first asked for during a click or a key press.
pub fn wake() {
  if @audio is none and window.supports("AudioContext") { @audio = AudioContext() }
}

// Plays what happens after the tick `from`, up to the tick `to`.
pub fn play(history: Replay, from: Int, to: Int) {
  if @is_muted or to <= from { return }
  context = @audio else return
  hardest = history.frames[from + 1..to + 1].max_by(frame => frame.jolt) else return
  if hardest.jolt > quietest_jolt { thud(context, min(hardest.jolt / 9.0, 0.6)) }
  if history.chips_by(to) > history.chips_by(from) { crack(context, to) }
}

fn thud(context: AudioContext, loudness: F64) {
  now = context.current_time
  tone = OscillatorNode(context, type: :triangle)
  tone.frequency.set_value_at_time(130.0, now)
  tone.frequency.exponential_ramp_to_value_at_time(40.0, now + 0.15)
  tone.connect(fading(context, loudness, 0.3))
  tone.start(now)
  tone.stop(now + 0.3)
}

// A few tones that clash sound like stone on stone. Each chip gets its own.
fn crack(context: AudioContext, seed: Int) {
  volume = fading(context, 0.035, 0.09)
  for partial in 0..4 {
    tone = OscillatorNode(context, frequency: 700.0 + 2600.0 * noise(seed, partial), type: :square)
    tone.connect(volume)
    tone.start(context.current_time)
    tone.stop(context.current_time + 0.09)
  }
}

fn fading(context: AudioContext, loudness: F64, seconds: F64) -> GainNode {
  volume = GainNode(context)
  volume.gain.set_value_at_time(loudness, context.current_time)
  volume.gain.exponential_ramp_to_value_at_time(0.001, context.current_time + seconds)
  volume.connect(context.destination)
  volume
}
