// Small wooden sounds, which are made on the spot.
import browser
import icons { Icon }
import storage
import ./rules/die { Face }

live is_on = storage.slot("spelling-die-sound", true)

// A browser allows sound only after a click or a key press, so this is made for the first note.
var audio: AudioContext? = none

// A test puts its own speaker in the browser's place, to hear which notes start.
pub port Speaker {
  start_note(frequency: F64, delay: F64, seconds: F64)
}

// Each face has its own note of a pentatonic scale, so that every route plays a tune.
const notes = [392.0, 440.0, 523.25, 587.33, 659.25, 783.99]

// About how long the drawn die takes to land.
const landing_seconds = 0.18

pub fn landing(face: Face) { strike(notes[Int(face)], landing_seconds, 0.16) }

pub fn refusal() { strike(130.0, 0.0, 0.14) }

pub fn fanfare() {
  for i, frequency in [523.25, 659.25, 783.99, 1046.5] {
    strike(frequency, 0.45 + 0.1 * F64(i), 0.6)
  }
}

fn strike(frequency: F64, delay: F64, seconds: F64) {
  if not @is_on.value { return }
  Speaker.start_note(frequency, delay, seconds)
}

pub data WebAudio {}

pub WebAudio is Speaker {
  fn start_note(self, frequency: F64, delay: F64, seconds: F64) {
    if sound.audio is none and window.supports("AudioContext") { sound.audio = AudioContext() }
    context = sound.audio else return
    start = context.current_time + delay
    tone = OscillatorNode(context, frequency: frequency, type: :triangle)
    volume = GainNode(context)
    volume.gain.set_value_at_time(0.12, start)
    volume.gain.exponential_ramp_to_value_at_time(0.001, start + seconds)
    tone.connect(volume)
    volume.connect(context.destination)
    tone.start(start)
    tone.stop(start + seconds)
  }
}

pub view SoundSwitch() {
  <button
    class="ghost icon"
    aria-label="Sound"
    aria-pressed={@is_on.value}
    on.click={@is_on.set(not @is_on.value)}
  >
    <Icon name={if @is_on.value { icons.volume_2 } else { icons.volume_x }}/>
  </button>
}
