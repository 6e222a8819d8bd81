// Plays a tune, if the player has turned the sound on.
import browser
import storage

const seconds_a_note = 0.13
const seconds_to_fade = 0.5

live setting = storage.slot("smaller-puppet-sound", false)
pub live is_on = @setting.value

// A browser allows sound only after a click or a key press, so this is made for the first tune.
var audio: AudioContext? = none

pub fn toggle() { @setting.set(not @is_on) }

pub fn play(notes: [F64]) {
  if not @is_on { return }
  if @audio is none and window.supports("AudioContext") { @audio = AudioContext() }
  context = @audio else return
  for i, frequency in notes {
    pluck(context, frequency, context.current_time + F64(i) * seconds_a_note)
  }
}

fn pluck(context: AudioContext, frequency: F64, start: F64) {
  tone = OscillatorNode(context, frequency: frequency, type: :triangle)
  volume = GainNode(context)
  volume.gain.set_value_at_time(0.0, start)
  volume.gain.linear_ramp_to_value_at_time(0.1, start + 0.01)
  volume.gain.exponential_ramp_to_value_at_time(0.001, start + seconds_to_fade)
  tone.connect(volume)
  volume.connect(context.destination)
  tone.start(start)
  tone.stop(start + seconds_to_fade)
}
