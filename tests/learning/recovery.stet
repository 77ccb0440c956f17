// Whatever came before, an ordinary leak is learned soon afterward. And a long, pure note, which
// leaves most of the weights free to drift, doesn't make the filter blow up when the band comes
// back.

import leakremover { Settings }
import /demo/song
import /tests/helpers/report { exit_code }
import /tests/helpers/sounds { echoed, noise, silence, tone }
import /tests/helpers/takes { cleaned }

const rate = 8000

// One echo, at this lag and gain.
const room = [(40, 0.5)]

// One for each filter.
const both_ways = [5, 29].map(delay => Settings { sample_rate: rate, delay, weights: 64 })

// From subnormal floats, through one step of 16-bit audio, to the loudest that's allowed.
const levels = [1e-40, 1e-10, 1e-6, 3e-5, 3e-4, 3e-3, 0.3, 1000.0]

// The microphone hears only its own noise at first, as with headphones, and then a leak of 0.15.
fn recovers(settings: Settings, heard: (F64, F64), played: F64, limit: Size) -> Bool {
  band = noise(1, (limit + 5) * rate, 0.3)
  microphone = noise(2, 3 * rate, heard.0) + noise(3, 3 * rate, heard.1) + echoed(band, room)
  audio = cleaned(settings, microphone, noise(4, 6 * rate, played) + band)
  last_loud = audio.find_last_where(sample => not (sample.abs() < 0.01)) else 0
  seconds = F64(last_loud) / F64(rate) - 6.0
  if seconds > F64(limit) {
    Console.print("after {heard} under a track of {played}, the leak lasted {seconds} s")
  }

  seconds <= F64(limit)
}

fn holds_steady(settings: Settings, played: F64, sung: F64, level: F64) -> Bool {
  track = tone(played, 0.3, 299 * rate, rate) + noise(1, 16 * rate, 0.3)
  microphone =
    song.record(tone(sung, level, 300 * rate, rate) + silence(15 * rate), echoed(track, room))
  audio = cleaned(settings, microphone, track)

  // The limiter hides weights that have blown up, but then the leak would stay.
  if audio.last_items(rate).any(sample => not (sample.abs() < 0.01)) {
    Console.print("with a track of {played} Hz and {level} of {sung} Hz, the leak stays")
    return false
  }

  limit = 1.5 * (F32(level) + 0.15)
  at = audio.find_where(sample => not (sample.abs() <= limit)) else return true
  Console.print("with a track of {played} Hz and {level} of {sung} Hz, sample {at} is over {limit}")
  false
}

fn main() -> u8 {
  var results = List<Bool>()
  for settings in both_ways {
    for first in levels {
      for second in levels {
        for played in [1e-5, 0.3] {
          results.push(recovers(settings, (first, second), played, limit: 12))
        }
      }

      // A track that's 70 dB louder has to sink out of memory first.
      results.push(recovers(settings, (first, first), 1000.0, limit: 150))
    }

    for (played, sung) in [
      (440.0, 441.0),
      (440.0, 440.01),
      (440.0, 660.0),
      (50.0, 60.0),
      (1e-4, 3.0),
      (3999.0, 3990.0),
    ] {
      for level in [0.003, 0.03, 0.3] { results.push(holds_steady(settings, played, sung, level)) }
    }
  }

  exit_code(results)
}
