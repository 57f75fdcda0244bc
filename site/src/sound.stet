// The knocks and slaps of the die, and the chime for a solved sheet.
import browser
import storage
import ./attempt { Trail }

live muted = storage.slot("muted", false)
pub live is_muted = @muted.value

pub fn toggle() { @muted.set(not @is_muted) }

// A browser allows sound only after a click or a key press, so this is made at the first throw.
var audio: AudioContext? = none

pub fn wake() {
  if @audio is none and not @is_muted and window.supports("AudioContext") {
    @audio = AudioContext()
  }
}

// Plays whatever the die hit after one frame, up to and including another.
pub fn play_hits(trail: Trail, after: Int, until: Int) {
  if trail.prints.any(print => after < print.frame <= until) {
    play(from: 230.0, to: 70.0, seconds: 0.13, loudness: 0.5)
    play(from: 900.0, to: 380.0, seconds: 0.03, loudness: 0.2)
  } else if trail.specks.any(speck => after < speck.frame <= until) {
    play(from: 620.0, to: 300.0, seconds: 0.035, loudness: 0.12)
  }
}

pub fn play_chime() {
  for index, pitch in [523.25, 659.25, 783.99, 1046.5] {
    play(from: pitch, to: pitch, seconds: 0.7, loudness: 0.13, delay: 0.09 * F64(index))
  }
}

// Plays a note that slides from one pitch to another as it dies away.
fn play(from: F64, to: F64, seconds: F64, loudness: F64, delay: F64 = 0.0) {
  if @is_muted { return }
  context = @audio else return
  start = context.current_time + delay
  tone = OscillatorNode(context, type: :triangle)
  tone.frequency.set_value_at_time(from, start)
  tone.frequency.exponential_ramp_to_value_at_time(to, start + seconds)
  volume = GainNode(context)
  volume.gain.set_value_at_time(loudness, start)
  volume.gain.exponential_ramp_to_value_at_time(0.001, start + seconds)
  tone.connect(volume)
  volume.connect(context.destination)
  tone.start(start)
  tone.stop(start + seconds)
}
