// The game's few sounds, each made of tones that slide from one pitch to another.
import browser
import ./setup

// A browser allows sound only after a click or a key press, so this is made for the first tone.
var audio: AudioContext? = none

pub fn knock() { tone(520, 180, 0.07) }
pub fn splat() { tone(240, 45, 0.35) }
pub fn groan() { tone(392, 196, 0.5) }

pub fn gurgle() {
  for bubble in [0.0, 1.0, 2.0] { tone(200.0 + 60.0 * bubble, 620, 0.08, delay: 0.1 * bubble) }
}

pub fn jingle() {
  for beat, pitch in [659.3, 587.3, 523.3, 587.3, 784.0, 1046.5] {
    tone(pitch, pitch, 0.4, delay: 0.14 * F64(beat))
  }
}

fn tone(from_pitch: F64, to_pitch: F64, seconds: F64, delay: F64 = 0.0) {
  if setup.is_muted() { return }
  if @audio is none and window.supports("AudioContext") { @audio = AudioContext() }
  context = @audio else return
  start = context.current_time + delay
  voice = OscillatorNode(context, type: :triangle)
  voice.frequency.set_value_at_time(from_pitch, start)
  voice.frequency.exponential_ramp_to_value_at_time(to_pitch, start + seconds)
  volume = GainNode(context)
  volume.gain.set_value_at_time(0.18, start)
  volume.gain.exponential_ramp_to_value_at_time(0.001, start + seconds)
  voice.connect(volume)
  volume.connect(context.destination)
  voice.start(start)
  voice.stop(start + seconds)
}
