// The game's sounds, each made from a few sliding tones.
import browser
import storage

pub type Sound = glide | tug | thud | honk | fanfare

live muted = storage.slot("muted", false)

pub live is_on = not @muted.value

// A browser allows sound only after a click or a key press, so this is made for the first one.
var audio: AudioContext? = none

pub fn toggle() { @muted.set(not @muted.value) }

pub fn play(sound: Sound) {
  if not @is_on { return }
  Speaker.play(sound)
}

// This is a port so that a test can listen.
pub port Speaker {
  play(sound: Sound)
}

pub data WebAudio {}

pub WebAudio is Speaker {
  fn play(self, sound: Sound) { synthesize(sound) }
}

fn synthesize(sound: Sound) {
  match sound {
    :glide => tone(:sine, 520.0, 600.0, 0.05, volume: 0.03)
    :tug => {
      // Two tones that are slightly out of tune give the beam its wobble.
      tone(:sine, 170.0, 640.0, 0.45)
      tone(:triangle, 182.0, 660.0, 0.45)
    }
    :thud => tone(:triangle, 150.0, 50.0, 0.25, volume: 0.25)
    :honk => for delay in [0.0, 0.2] {
      tone(:sawtooth, 350.0, 350.0, 0.3, delay: delay, volume: 0.05)
      tone(:sawtooth, 440.0, 440.0, 0.3, delay: delay, volume: 0.05)
    }
    :fanfare => {
      tone(:sine, 700.0, 90.0, 0.9)
      for i, pitch in [392.0, 523.3, 659.3, 784.0, 1046.5] {
        tone(:triangle, pitch, pitch, 0.7, delay: 0.7 + 0.11 * F64(i))
      }
    }
  }
}

fn tone(
  shape: OscillatorType,
  from: F64,
  to: F64,
  seconds: F64,
  delay: F64 = 0.0,
  volume: F64 = 0.1,
) {
  if @audio is none and window.supports("AudioContext") { @audio = AudioContext() }
  context = @audio else return
  start = context.current_time + delay
  wave = OscillatorNode(context, type: shape)
  wave.frequency.set_value_at_time(from, start)
  wave.frequency.exponential_ramp_to_value_at_time(to, start + seconds)
  fade = GainNode(context)
  fade.gain.set_value_at_time(volume, start)
  fade.gain.exponential_ramp_to_value_at_time(0.001, start + seconds)
  wave.connect(fade)
  fade.connect(context.destination)
  wave.start(start)
  wave.stop(start + seconds)
}
