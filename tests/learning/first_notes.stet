// The room is learned in the introduction, wherever the first notes and their echoes fall.

import leakremover { Settings, WeightCount }
import math { tau }
import random
import /demo/song { bar, beat, sample_rate }
import /tests/helpers/report { exit_code, meets }
import /tests/helpers/sounds { scaled, silence }
import /tests/helpers/takes { Take }

// Two bars of introduction, and two phrases.
const size = 6 * bar

const draws = 32

// A bar with a click on each beat.
fn count_in() -> List<F32> {
  List.filled_by(bar, i => {
    time = F64(i % beat) / F64(sample_rate)
    if time < 0.02 {
      F32(0.5 * (tau * 1000.0 * time).sin() * (-240.0 * time).exp())
    } else {
      F32(0)
    }
  })
}

// A song to sing to, what's played before it, and how many samples pass before the remover is made.
data Arrangement { opening: [F32], track: [F32], voice: [F32], missed: Size = 0 }

// The decibels gained in the two phrases. The room's echoes come `slack` samples after the delay.
fn Arrangement.gain(
  self,
  room: [song.Echo],
  delay: Size,
  slack: Size,
  weights: WeightCount,
) -> F64 {
  (track, voice) = (@opening + @track, silence(@opening.size) + @voice)
  recorded = song.record(voice, song.leak(track, room, delay + slack))
  settings = Settings { sample_rate, delay, weights }
  Take.of_recording(settings, track[@missed..], voice[@missed..], recorded[@missed..])
    .gain_in_samples(@opening.size + 2 * bar - @missed, track.size - @missed)
}

// Each half beat is cut off after `length` samples.
fn staccato(track: [F32], length: Size) -> List<F32> {
  List.filled_by(track.size, i => {
    track[i] * (F32(length - i % (beat / 2)) / 200.0).clamp(0.0, 1.0)
  })
}

// Draws the settings, where in the window the room's first 700 samples fall, and how the track
// starts and stops. It has to do about as well as if it had joined the same song under way, with
// the leak there from its first sample. And however long the filter is, it has to gain something.
fn does_as_well(seed: Int, direct: Arrangement) -> Bool {
  var rng = random.new(seed)
  weights = WeightCount([768, 1024, 2048, 4096, 8192, 16_384][rng.below(6)])
  (delay, slack) = (rng.below(10_000), rng.below(weights - 700))
  level = F32(0.1.pow(rng.float()))
  room = song.room(seed).map(echo => song.Echo { ..echo, gain: level * echo.gain })

  // Noise isn't silence, so the song can come in at any point of a frame.
  noise = List.filled_by(rng.below(beat), _ => F32(6e-5 * (rng.float() - 0.5)))
  opening = if rng.chance(0.5) { noise } else { noise + scaled(count_in(), 0.2 + rng.float()) }
  track = if seed % 4 == 0 {
    staccato(direct.track, rng.between(2400, 9600))
  } else {
    copy direct.track
  }

  gain = Arrangement { ..direct, opening, track }.gain(room, delay, slack, weights)
  under_way = Arrangement { ..direct, opening: track[3 * bar..4 * bar], track, missed: bar }
  least = max(under_way.gain(room, 0, slack, weights) - 3.0, 2.0)
  meets("draw {seed}, with {weights} weights", gain, least)
}

fn main() -> u8 {
  (track, voice, clicks) = (song.track(size), song.voice(size, intro_bars: 2), count_in())
  room = song.room(1)
  direct = Arrangement { opening: [], track, voice }
  counted = Arrangement { ..direct, opening: clicks }
  results = [
    meets("a delay of 4,400", direct.gain(room, 4400, 200, 1024), 13.0),
    meets("a delay of 4,600", direct.gain(room, 4600, 200, 1024), 13.0),
    meets("a count-in", counted.gain(room, 3700, 0, 2048), 9.0),
    meets("a delay that isn't known", direct.gain(room, 0, 4900, 8192), 3.0),
  ]

  drawn = List.filled_by(draws, seed => does_as_well(seed, direct))
  exit_code(results + drawn)
}
