// The throne's noises. Each one tells the player only what the picture does.
import browser
import storage

// The throne climbs a pentatonic scale, with a note for each notch.
const notch_pitches = [262.0, 330.0, 392.0, 440.0, 523.0, 659.0]

live muted = storage.slot("muted", false)
pub live is_on = not @muted.value

// A browser allows sound only after a click or a key press, so this is made for the first note.
var audio: AudioContext? = none

pub fn toggle() { @muted.set(@is_on) }

pub fn play_height(height: Int) {
  if height == 0 { return play_splash() }
  for notch in 0..height { play_note(notch_pitches[notch], F64(notch) * 0.09, 0.35) }
}

pub fn play_ending(is_won: Bool) {
  tune = if is_won {
    [392.0, 523.0, 659.0, 784.0, 1047.0]
  } else {
    [392.0, 370.0, 349.0, 330.0, 165.0]
  }

  for i, pitch in tune {
    play_note(pitch, F64(i) * 0.18, if i == tune.size - 1 { 1.2 } else { 0.3 })
  }
}

fn play_splash() {
  play_note(220.0, 0.0, 0.22, slide: 0.4)
  play_note(130.0, 0.14, 0.16, slide: 2.2)
}

// The times are in seconds, and the pitch is multiplied by `slide` as the note fades.
fn play_note(pitch: F64, delay: F64, length: F64, slide: F64 = 1.0) {
  if not @is_on { return }
  if @audio is none and window.supports("AudioContext") { @audio = AudioContext() }
  context = @audio else return
  start = context.current_time + delay
  tone = OscillatorNode(context, type: :triangle)
  tone.frequency.set_value_at_time(pitch, start)
  tone.frequency.exponential_ramp_to_value_at_time(pitch * slide, start + length)
  volume = GainNode(context)
  volume.gain.set_value_at_time(0.14, start)
  volume.gain.exponential_ramp_to_value_at_time(0.001, start + length)
  tone.connect(volume)
  volume.connect(context.destination)
  tone.start(start)
  tone.stop(start + length)
}
