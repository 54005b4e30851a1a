// The show's noises, which are all synthesized.
import browser
import storage

live preference = storage.slot("sound", true)
pub live is_on = @preference.value

// A browser allows sound only after a click or a key press, so this is made for the first note.
var audio: AudioContext? = none

// Pitches are in semitones from middle C, and times are in seconds.
data Note { pitch: F64, slide: F64 = 0.0, delay: F64 = 0.0, length: F64, is_reedy: Bool = false }

pub fn toggle() { @preference.set(not @is_on) }

// The pitch climbs as the string goes out.
pub fn pluck(laid_count: Int) {
  play(Note { pitch: F64(laid_count) - 2.0, slide: 2.0, length: 0.16 })
}

pub fn growl() {
  play(Note { pitch: -26.0, slide: 12.0, length: 0.7, is_reedy: true })
}

pub fn snap() {
  play(Note { pitch: 30.0, slide: -50.0, delay: 0.05, length: 0.09, is_reedy: true })
  play(Note { pitch: -8.0, slide: -20.0, delay: 0.07, length: 0.3 })
}

pub fn fanfare() {
  for i, pitch in [7.0, 12.0, 16.0, 19.0, 16.0, 24.0] {
    play(Note { pitch, delay: 0.4 + F64(i) * 0.11, length: if i == 5 { 0.8 } else { 0.2 } })
  }
}

pub fn groan() {
  for i, pitch in [-5.0, -6.0, -7.0] {
    play(Note { pitch, slide: -0.7, delay: 0.4 + F64(i) * 0.26, length: 0.4, is_reedy: true })
  }
}

fn frequency(pitch: F64) -> F64 { 261.63 * (2.0).pow(pitch / 12.0) }

fn play(note: Note) {
  if not @is_on { return }
  if @audio is none and window.supports("AudioContext") { @audio = AudioContext() }
  context = @audio else return
  start = context.current_time + note.delay
  end = start + note.length

  tone = OscillatorNode(context, type: if note.is_reedy { :sawtooth } else { :triangle })
  tone.frequency.set_value_at_time(frequency(note.pitch), start)
  tone.frequency.exponential_ramp_to_value_at_time(frequency(note.pitch + note.slide), end)

  volume = GainNode(context)
  volume.gain.set_value_at_time(if note.is_reedy { 0.09 } else { 0.2 }, start)
  volume.gain.exponential_ramp_to_value_at_time(0.002, end)

  tone.connect(volume)
  volume.connect(context.destination)
  tone.start(start)
  tone.stop(end)
}
