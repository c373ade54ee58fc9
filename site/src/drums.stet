// The drumline, which plays while the band marches.
import browser
import ./director
import ./rules/march

// Each beat has four strokes of the snare drum, of these loudnesses.
const cadence = [
  [1.0, 0.0, 0.5, 0.5],
  [1.0, 0.0, 0.7, 0.0],
  [1.0, 0.4, 0.5, 0.6],
  [1.0, 0.0, 0.0, 0.5],
]

// A browser allows sound only after a click or a key press, so this is made when it's turned on.
var audio: AudioContext? = none
pub var is_on = false

live beat: Int? = if director.is_marching {
  (director.elapsed / march.seconds_per_beat).floor().to_int()
} else {
  none
}

pub fn toggle() {
  if @audio is none and window.supports("AudioContext") { @audio = AudioContext() }
  @is_on = not @is_on
}

// With no beat to play, as at a halt, there's a single stroke.
task keep_step {
  run while @is_on
  restart on @beat

  context = @audio else return
  now = context.current_time
  strike(context, now, :sine, 130.0, 0.7, 0.25)
  strokes = if @beat is some(count) { cadence[count % cadence.size] } else { [1.0, 0.0, 0.0, 0.0] }
  for i, loudness in strokes {
    if loudness > 0.0 {
      snare(context, now + F64(i) * march.seconds_per_beat / 4.0, loudness)
    }
  }
}

// Square waves at clashing pitches make the rattle.
fn snare(context: AudioContext, time: F64, loudness: F64) {
  strike(context, time, :triangle, 260.0, 0.3 * loudness, 0.08)
  for pitch in [1130.0, 1790.0, 2570.0, 3910.0, 5330.0] {
    strike(context, time, :square, pitch, 0.025 * loudness, 0.07)
  }
}

// A tone that drops in pitch as it dies away.
fn strike(
  context: AudioContext,
  time: F64,
  wave: OscillatorType,
  pitch: F64,
  loudness: F64,
  seconds: F64,
) {
  tone = OscillatorNode(context, type: wave)
  tone.frequency.set_value_at_time(pitch, time)
  tone.frequency.exponential_ramp_to_value_at_time(0.5 * pitch, time + seconds)
  volume = GainNode(context)
  volume.gain.set_value_at_time(0.7 * loudness, time)
  volume.gain.exponential_ramp_to_value_at_time(0.001, time + seconds)
  tone.connect(volume)
  volume.connect(context.destination)
  tone.start(time)
  tone.stop(time + seconds)
}
