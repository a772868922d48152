// A little gamelan, made of sine waves.
import browser
import storage
import ./rules/events { Event }

// The five notes of the slendro scale are spread almost evenly over an octave.
fn slendro(step: Int) -> F64 { 270.0 * (F64(step) / 5.0).exp2() }

live saved_mute = storage.slot("muted", false)
pub live is_muted = @saved_mute.value

// A browser allows sound only after a click or a key press, so this is made for the first note.
var audio: AudioContext? = none

pub fn toggle_mute() { @saved_mute.set(not @is_muted) }

pub fn order_given() { strike(slendro(7), volume: 0.04, seconds: 0.15) }

pub fn gong() {
  strike(slendro(-7), volume: 0.3, seconds: 3.0)
  strike(slendro(-7) + 2.5, volume: 0.2, seconds: 3.0)
}

pub fn announce(event: Event) {
  match event {
    :stood(_, level) => strike(slendro(level))
    :slipped(_) => tone(760.0, 170.0, 0.0, 0.06, 0.7)
    :landed(_) => tone(130.0, 45.0, 0.0, 0.3, 0.25)
    :took(_, _) => for i, step in [3, 5, 6, 8, 10] { strike(slendro(step), delay: F64(i) * 0.09) }
  }
}

// A bronze key rings with an overtone that's out of tune with its note, and fades sooner.
fn strike(pitch: F64, delay: F64 = 0.0, volume: F64 = 0.12, seconds: F64 = 1.1) {
  tone(pitch, pitch, delay, volume, seconds)
  tone(pitch * 2.76, pitch * 2.76, delay, volume / 3.0, seconds / 3.0)
}

fn tone(from_pitch: F64, to_pitch: F64, delay: F64, volume: F64, seconds: F64) {
  if @is_muted { return }
  if @audio is none and window.supports("AudioContext") { @audio = AudioContext() }
  context = @audio else return
  start = context.current_time + delay
  end = start + seconds

  wave = OscillatorNode(context, type: :sine)
  wave.frequency.set_value_at_time(from_pitch, start)
  wave.frequency.exponential_ramp_to_value_at_time(to_pitch, end)
  loudness = GainNode(context)
  loudness.gain.set_value_at_time(volume, start)
  loudness.gain.exponential_ramp_to_value_at_time(0.001, end)
  wave.connect(loudness)
  loudness.connect(context.destination)
  wave.start(start)
  wave.stop(end)
}
