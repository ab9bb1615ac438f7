// The browser's audio. It's behind a port, so that claims can name it and tests can listen to it.
import browser

// `frequency` is in hertz, and `delay` and `seconds` are in seconds.
pub data Note { frequency: F64, delay: F64, loudness: F64, seconds: F64 }

pub port Speaker {
  ring(note: Note)
}

// A browser allows sound only after a click or a key press, so this is made for the first one.
var audio: AudioContext? = none

pub data WebAudio {}

pub WebAudio is Speaker {
  fn ring(self, note: Note) { synthesize(note) }
}

fn synthesize(note: Note) {
  if @audio is none and window.supports("AudioContext") { @audio = AudioContext() }
  context = @audio else return
  start = context.current_time + note.delay
  tone = OscillatorNode(context, frequency: note.frequency, type: :triangle)
  volume = GainNode(context)
  volume.gain.set_value_at_time(0.0, start)
  volume.gain.linear_ramp_to_value_at_time(note.loudness, start + 0.01)
  volume.gain.exponential_ramp_to_value_at_time(0.0005, start + note.seconds)
  tone.connect(volume)
  volume.connect(context.destination)
  tone.start(start)
  tone.stop(start + note.seconds)
}
