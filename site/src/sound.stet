// The bakery's noises, which are all made of short tones.
import browser
import storage
import ./rules/oven { Outcome }

live muting = storage.slot("muted", false)
pub live is_on = not @muting.value

pub fn toggle() { @muting.set(@is_on) }

// A browser allows sound only after a click or a key press, so this is made for the first tone.
var audio: AudioContext? = none

// Pitches are in hertz, and times in seconds. The pitch slides by the factor `bend` as it fades.
fn tone(pitch: F64, length: F64, delay: F64 = 0.0, bend: F64 = 1.0) {
  if not @is_on { return }
  if @audio is none and window.supports("AudioContext") { @audio = AudioContext() }
  context = @audio else return
  start = context.current_time + delay
  voice = OscillatorNode(context, type: :triangle)
  voice.frequency.set_value_at_time(pitch, start)
  voice.frequency.exponential_ramp_to_value_at_time(pitch * bend, start + length)
  volume = GainNode(context)
  volume.gain.set_value_at_time(0.14, start)
  volume.gain.exponential_ramp_to_value_at_time(0.001, start + length)
  voice.connect(volume)
  volume.connect(context.destination)
  voice.start(start)
  voice.stop(start + length)
}

// A sound depends only on what the player can see, so it's no clue to what's inside.
pub fn accompany(outcome: Outcome) {
  match outcome {
    :loaded(_) => tone(190.0, 0.22, delay: 0.2, bend: 0.45)
    :swung => for click in 0..3 {
      tone(330.0 - 60.0 * F64(click), 0.06, delay: 0.07 * F64(click))
    }
    // A browner loaf rings lower.
    :pulled(_, brownness) => tone(880.0 * 0.94.pow(F64(min(brownness, 18))), 0.7, delay: 0.25)
    :refused(_) | :jammed => for knock in 0..2 { tone(120.0, 0.1, delay: 0.15 + 0.13 * F64(knock)) }
    :nothing_came | :no_dough => tone(260.0, 0.25, bend: 0.75)
  }
}

pub fn falling_bricks() {
  for brick in 0..12 {
    tone(110.0 + F64(brick * 37 % 90), 0.15, delay: 0.3 + 0.09 * F64(brick), bend: 0.5)
  }
}

pub fn shop_bell() {
  for place, pitch in [523.3, 659.3, 784.0, 1046.5] {
    tone(pitch, 0.9, delay: 0.55 + 0.11 * F64(place))
  }
}
