// The game's sounds, which are all made as they're needed.
import browser
import storage
import ./rules/cues { Cue }

// If this can't be saved it lasts until a reload, which isn't worth a notice over the rings.
live muting = storage.slot("is_muted", false, shows_notice: false)
pub live is_muted = @muting.value

var audio: AudioContext? = none

pub fn toggle() { @muting.set(not @is_muted) }

// A browser allows sound only after a click or a key press, so call this from one.
pub fn wake() {
  if @audio is none and window.supports("AudioContext") { @audio = AudioContext() }
}

// A pentatonic scale, in semitones, whose notes sound well together in any order.
const scale = [0, 2, 4, 7, 9]

fn note(step: Int) -> F64 { 262.0 * (F64(scale[step % 5] + step / 5 * 12) / 12.0).exp2() }

pub fn play(cue: Cue) {
  if @is_muted { return }
  context = @audio else return
  match cue {
    :quack(duck) => {
      pitch = 400.0 + F64(duck % 5) * 35.0
      sound(context, :sawtooth, pitch, 0.16, 0.07, slide: 0.65)
    }
    :weed_eaten(so_far) => sound(context, :sine, note(5 + so_far * 3 % 7), 0.3, 0.07)
    :warning => for delay in [0.0, 0.13] {
      sound(context, :triangle, 740.0, 0.08, 0.16, delay: delay)
    }
    :rice_fell => sound(context, :triangle, 170.0, 0.25, 0.3, slide: 0.4)
    :sunset => for pitch in [131.0, 197.5, 330.0] { sound(context, :sine, pitch, 3.5, 0.14) }
    :counted(so_far) => sound(context, :triangle, note((so_far - 1) % 12), 0.7, 0.16)
  }
}

// One note that dies away, and meanwhile slides to `slide` times its pitch.
fn sound(
  context: AudioContext,
  wave: OscillatorType,
  pitch: F64,
  seconds: F64,
  loudness: F64,
  slide: F64 = 1.0,
  delay: F64 = 0.0,
) {
  start = context.current_time + delay
  tone = OscillatorNode(context, frequency: pitch, type: wave)
  tone.frequency.set_value_at_time(pitch, start)
  tone.frequency.exponential_ramp_to_value_at_time(pitch * slide, start + seconds)
  muffle = BiquadFilterNode(context, type: :lowpass, frequency: 1700.0)
  volume = GainNode(context)
  volume.gain.set_value_at_time(0.0, start)
  volume.gain.linear_ramp_to_value_at_time(loudness, start + 0.01)
  volume.gain.exponential_ramp_to_value_at_time(0.001, start + seconds)
  tone.connect(muffle)
  muffle.connect(volume)
  volume.connect(context.destination)
  tone.start(start)
  tone.stop(start + seconds)
}
