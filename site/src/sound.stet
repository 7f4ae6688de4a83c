// A few wooden notes.
import browser
import storage
import ./storage_keys

// The pitches are in hertz, and are played one after another.
pub table Sound | pitches: List<F64>                   | seconds: F64 {
  clear         | [880.0]                              | 0.12
  closed        | [262.0, 392.0]                       | 0.14
  best          | [392.0, 523.0, 659.0, 784.0, 1047.0] | 0.5
}

live muting = storage.slot(storage_keys.muted, false)
pub live is_on = not @muting.value

// A browser allows sound only after a click or a key press, so this waits for the first note.
var audio: AudioContext? = none

pub fn toggle() { @muting.set(@is_on) }

pub fn play(sound: Sound) {
  if not @is_on { return }
  if @audio is none and window.supports("AudioContext") { @audio = AudioContext() }
  context = @audio else return
  for i, pitch in sound.pitches {
    knock(context, pitch, context.current_time + F64(i) * 0.08, sound.seconds)
  }
}

fn knock(context: AudioContext, pitch: F64, start: F64, seconds: F64) {
  tone = OscillatorNode(context, frequency: pitch, type: :triangle)
  volume = GainNode(context)
  volume.gain.set_value_at_time(0.14, start)
  volume.gain.exponential_ramp_to_value_at_time(0.001, start + seconds)
  tone.connect(volume)
  volume.connect(context.destination)
  tone.start(start)
  tone.stop(start + seconds)
}
