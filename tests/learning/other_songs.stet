// Measures how much of the leak goes in other songs than the demo's, at each common sample rate.

import leakremover { SampleRate, Settings, WeightCount }
import random
import /demo/song
import /tests/helpers/any_song { Song }
import /tests/helpers/report { exit_code, meets }
import /tests/helpers/takes { Take }

const rates: List<SampleRate> = [8000, 16_000, 22_050, 44_100, 48_000, 96_000]
const songs_per_rate = 4

// The first 20 seconds are left for learning.
const settled = 20

// The decibels gained once the filter has settled, and in the worst five seconds of that.
data Gains { overall: F64, worst: F64 }

fn measure(seed: Int, rate: SampleRate) -> Gains {
  var rng = random.new(seed)
  drawn = Song(edit rng, rate)
  voice = drawn.voice(edit rng)
  track = drawn.track(edit rng)

  // One song in four goes through the filter for short delays. The weights always span 16 ms.
  delay = if seed % 4 == 0 { rng.below(24) } else { rng.below(rate / 10) }
  weights = WeightCount((rate * 16 / 1000).round_up(64))
  leak = song.leak(track, any_song.room(edit rng, rate), delay)
  sung = Take(Settings { sample_rate: rate, delay, weights }, track, voice, leak)
  Gains {
    overall: sung.gain(F64(settled), F64(drawn.length)),
    worst: sung.worst_gain(settled, drawn.length),
  }
}

fn Gains.are_enough(self, name: Str) -> Bool {
  meets(name, @overall, 11.0) and meets("{name}, at its worst", @worst, 8.0)
}

fn main() -> u8 {
  var results = List<Bool>()
  for number, rate in rates {
    var total = 0.0
    for seed in number * songs_per_rate..(number + 1) * songs_per_rate {
      gains = measure(seed, rate)
      results.push(gains.are_enough("song {seed} at {rate} Hz"))
      total += gains.overall
    }

    results.push(meets("the mean at {rate} Hz", total / F64(songs_per_rate), 15.0))
  }

  // Of 30 songs at each of the rates, this one did worst, along with song 19 at 48 kHz.
  results.push(measure(26, 8000).are_enough("song 26 at 8000 Hz"))

  // The highest rate takes too long for more than one song.
  results.push(measure(24, 192_000).are_enough("song 24 at 192000 Hz"))
  exit_code(results)
}
