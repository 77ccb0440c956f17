// A track's silent lead-in is seldom all zeros. Whatever it has in common with the microphone's own
// noise, the song that follows is cleaned as well as it would have been without it.

import math { tau }
import random
import /demo/song { bar, sample_rate }
import /tests/helpers/demo_song { given, leak_of }
import /tests/helpers/report { exit_code, meets }
import /tests/helpers/sounds { peak }
import /tests/helpers/takes { Take }

// Two bars of introduction, and two phrases.
const size = 6 * bar

const draws = 16

// One step of 16-bit audio.
const step = 1.0 / 32_768.0

// Mains hum, or at 0 Hz an offset. It's in both the track and the microphone, until the band
// starts.
data Hum { hertz: F64, played: F64, heard: F64, seconds: Size }

fn Hum.draw(seed: Int) -> Hum {
  var rng = random.new(seed)
  Hum {
    hertz: [0.0, 50.0, 60.0, 120.0][rng.below(4)],
    played: step * 20.0.pow(rng.float()),
    heard: 1e-4 * 100.0.pow(rng.float()),
    seconds: rng.between(1, 30),
  }
}

fn Hum.samples(self, level: F64) -> List<F32> {
  List.filled_by(@seconds * sample_rate, i => {
    F32(level * (tau * @hertz * F64(i) / F64(sample_rate)).cos())
  })
}

fn survives(hum: Hum, band: [F32], sung: [F32]) -> Bool {
  track = hum.samples(hum.played) + band
  hummed = Take(given, track, hum.samples(hum.heard) + sung, leak_of(track, given.delay))
  (before, after) = (peak(hummed.recorded), peak(hummed.output))
  Console.print("{hum}: the peak went from {before} to {after}")
  gain = hummed.gain_in_samples(track.size - 4 * bar, track.size)
  meets("  the first phrases", gain, 12.0) and after <= before
}

fn main() -> u8 {
  (track, voice) = (song.track(size), song.voice(size, intro_bars: 2))
  results = [
    survives(Hum { hertz: 0.0, played: step, heard: 1e-3, seconds: 5 }, track, voice),
    survives(Hum { hertz: 60.0, played: step, heard: 1e-3, seconds: 5 }, track, voice),
  ]

  drawn = List.filled_by(draws, seed => survives(Hum.draw(seed), track, voice))
  exit_code(results + drawn)
}
