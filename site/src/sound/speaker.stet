// A small synthetic piano.
import browser
import storage

live muted = storage.slot("muted", false)
pub live is_on = not @muted.value

// A browser allows sound only after a click or a key press, so this is made for the first note.
var audio: AudioContext? = none

pub fn toggle() { @muted.set(@is_on) }

pub fn play_quickly(beats: [F64?]) {
  for index, beat in beats {
    if beat is some(pitch) { strike(pitch, delay: F64(index) * 0.06) }
  }
}

pub fn strike(pitch: F64, delay: F64 = 0.0) {
  if not @is_on { return }
  if @audio is none and window.supports("AudioContext") { @audio = AudioContext() }
  context = @audio else return

  // A string's higher partials are quieter, and die away sooner.
  for partial in [1.0, 2.0, 3.0] {
    start = context.current_time + delay
    end = start + 1.5 / partial
    tone = OscillatorNode(context, frequency: pitch * partial)
    volume = GainNode(context, gain: 0.0)
    volume.gain.set_value_at_time(0.0, start)
    volume.gain.linear_ramp_to_value_at_time(0.08 / partial, start + 0.005)
    volume.gain.exponential_ramp_to_value_at_time(0.0005, end)
    tone.connect(volume)
    volume.connect(context.destination)
    tone.start(start)
    tone.stop(end)
  }
}
