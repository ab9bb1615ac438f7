// Chimes and bells, which are synthesized as they're needed.
import ./mute
import ./speaker { Note, Speaker }

// The notes of a pentatonic scale, which sound well in any order.
const scale: List<F64> = [392.0, 440.0, 523.25, 587.33, 659.25, 783.99, 880.0, 1046.5]

// Wind chimes, which rise if the wind lowered the bill and fall if it didn't.
pub fn chimes(is_cheaper: Bool) {
  play_tune(if is_cheaper { [2, 4, 5] } else { [3, 1, 0] }, 0.06, 0.05)
}

pub fn fanfare() { play_tune([2, 4, 5, 7, 5, 7], 0.11, 0.1) }

pub fn knock() { ring(147.0, 0.0, 0.15, 0.2) }

pub fn knell() {
  for i, frequency in [220.0, 196.0, 147.0] { ring(frequency, F64(i) * 0.28, 0.15, 1.2) }
}

fn play_tune(notes: [Int], beat: F64, loudness: F64) {
  for i, note in notes { ring(scale[note], F64(i) * beat, loudness, 0.8) }
}

fn ring(frequency: F64, delay: F64, loudness: F64, seconds: F64) {
  claim Speaker.ring.calls.size == if old mute.is_on { 0 } else { 1 }

  if not mute.is_on { Speaker.ring(Note { frequency, delay, loudness, seconds }) }
}
