// Soft wooden notes, which climb as a word is spelled and as a run grows.
import browser
import storage
import ./rules/game { Turn }

const pentatonic = [0, 2, 4, 7, 9]

live muted = storage.slot("leaf-parade-muted", false)
pub live is_on = not @muted.value

// A browser allows sound only after a click or a key press, so this is made for the first note.
var audio: AudioContext? = none

pub fn toggle() { @muted.set(@is_on) }

pub fn letter(count: Int) { pluck(count, 0.0, 0.05) }

pub fn outcome(turn: Turn) {
  if turn.dropped() > 0 {
    pluck(-3, 0.0, 0.12)
    pluck(-5, 0.14, 0.12)
    return
  }

  for i in 0..turn.steps.size { pluck(min(turn.streak, 5) + i, F64(i) * 0.075, 0.08) }
}

// `degree` counts notes of the scale from middle C.
fn pluck(degree: Int, delay: F64, loudness: F64) {
  if not @is_on { return }
  if @audio is none and window.supports("AudioContext") { @audio = AudioContext() }
  context = @audio else return
  start = context.current_time + delay
  tone = OscillatorNode(context, frequency: frequency_of(degree), type: :triangle)
  volume = GainNode(context)
  volume.gain.set_value_at_time(loudness, start)
  volume.gain.exponential_ramp_to_value_at_time(0.001, start + 0.35)
  tone.connect(volume)
  volume.connect(context.destination)
  tone.start(start)
  tone.stop(start + 0.35)
}

fn frequency_of(degree: Int) -> F64 {
  semitones = 12 * degree.floor_div(5) + pentatonic[degree.floor_mod(5)]
  261.63 * (F64(semitones) / 12.0).exp2()
}

expect [-1, 4, 9].map(degree => frequency_of(degree).round()) == [220.0, 440.0, 880.0]
