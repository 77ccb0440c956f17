// A track's silent lead-in is seldom all zeros. Whatever it has in common with the microphone's own
// noise, the song that follows is cleaned as well as it would have been without it.

import leakremover { Remover, Settings }
import math { tau }
import random
import /demo/song { bar, sample_rate }
import /tests/helpers/demo_song { leak_of }
import /tests/helpers/report { exit_code, meets }
import /tests/helpers/sounds { peak }

const settings = Settings { sample_rate, delay: 2400 }

// Two bars of introduction, and two phrases.
const size = 6 * bar

const draws = 16

// One step of 16-bit audio.
const step = 1.0 / 32_768.0

data Song { track: List<F32>, voice: List<F32> }

// Mains hum, or at 0 Hz an offset. It's in both the track and the microphone, until the band
// starts.
data Hum { hertz: F64, played: F64, heard: F64, seconds: Size }

fn Hum.draw(seed: Int) -> Hum {
  var rng = random.new(seed)
  Hum {
    hertz: [0.0, 50.0, 60.0, 120.0][rng.below(4)],
    played: step * 20.0.pow(rng.float()),
    heard: 1e-4 * 100.0.pow(rng.float()),
    seconds: rng.between(1, 30),
  }
}

fn Hum.samples(self, level: F64) -> List<F32> {
  List.filled_by(@seconds * sample_rate, i => {
    F32(level * (tau * @hertz * F64(i) / F64(sample_rate)).cos())
  })
}

fn Song.survives(self, hum: Hum) -> Bool {
  track = hum.samples(hum.played) + @track
  voice = hum.samples(hum.heard) + @voice
  recorded = song.record(voice, leak_of(track, settings.delay))
  var remover = Remover.new(settings), audio = copy recorded
  remover.clean(edit audio, track)

  Console.print("{hum}: the peak went from {peak(recorded)} to {peak(audio)}")
  from = track.size - 4 * bar
  meets(
    "  the first phrases",
    song.improvement(voice[from..], recorded[from..], audio[from..]),
    12.0,
  ) and peak(audio) <= peak(recorded)
}

fn main() -> u8 {
  sung = Song { track: song.track(size), voice: song.voice(size, intro_bars: 2) }
  results = [
    sung.survives(Hum { hertz: 0.0, played: step, heard: 1e-3, seconds: 5 }),
    sung.survives(Hum { hertz: 60.0, played: step, heard: 1e-3, seconds: 5 }),
  ]

  drawn = List.filled_by(draws, seed => sung.survives(Hum.draw(seed)))
  exit_code(results + drawn)
}
