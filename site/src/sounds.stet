// The game's noises, each made of a few sliding tones.
import browser
import storage
import ./rules/replay { Event, Replay }
import ./rules/ring { Ring }

// A major chord, with a note for each ring.
const notes = [523.25, 659.25, 783.99]

live preference = storage.slot("smoke-rings.sound", true)
pub live is_on = @preference.value

var audio: AudioContext? = none

pub fn toggle() {
  @preference.set(not @is_on)
  wake()
}

// A browser allows sound only if it's started by a click or a key press.
pub fn wake() {
  if @is_on and @audio is none and window.supports("AudioContext") { @audio = AudioContext() }
}

pub fn play(event: Event, shot: Replay) {
  if @is_on { Speaker.sound(event, shot.rings_at(event.tick)[event.ring]) }
}

// This is a port so that a test can listen.
pub port Speaker {
  sound(event: Event, ring: Ring)
}

pub data BrowserSpeaker {}

pub BrowserSpeaker is Speaker {
  fn sound(self, event: Event, ring: Ring) { play_tones(event, ring) }
}

fn play_tones(event: Event, ring: Ring) {
  note = notes[event.ring]
  match event.kind {
    :hiccup => tone(:triangle, 700.0 / ring.hoop.radius, 3200.0 / ring.hoop.radius, 0.16, 0.3)
    :pass => tone(:sine, note / 2.0, note, 0.4, 0.1)
    :ending if ring.stage is :scored(_) => {
      tone(:sine, note, note, 1.8, 0.2)
      tone(:sine, note * 3.0, note * 3.0, 0.9, 0.05)
    }
    :ending => tone(:sine, 190.0, 60.0, 0.3, 0.2)
  }
}

fn tone(shape: OscillatorType, from_hertz: F64, to_hertz: F64, seconds: F64, loudness: F64) {
  context = @audio else return
  now = context.current_time
  wave = OscillatorNode(context, type: shape)
  wave.frequency.set_value_at_time(from_hertz, now)
  wave.frequency.exponential_ramp_to_value_at_time(to_hertz, now + seconds)
  volume = GainNode(context)
  volume.gain.set_value_at_time(0.001, now)
  volume.gain.exponential_ramp_to_value_at_time(loudness, now + 0.03)
  volume.gain.exponential_ramp_to_value_at_time(0.001, now + seconds)
  wave.connect(volume)
  volume.connect(context.destination)
  wave.start(now)
  wave.stop(now + seconds)
}
