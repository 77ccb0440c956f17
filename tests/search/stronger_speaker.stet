// Of two speakers, the delay goes to one that's clearly stronger. Never moving would be an easy way
// to pass equal_speakers.stet.

import leakremover { Settings }
import random
import /demo/song
import /tests/helpers/any_search { Draw }
import /tests/helpers/demo_song { found_by, retake, size }
import /tests/helpers/report { exit_code }
import /tests/helpers/takes { Due, Take }
import /tests/helpers/two_speakers { Pair, chords_and_voice, keeps_beside, leak_of_two }

// The track has no drums, and the second speaker turns 8 dB stronger.
fn a_retake_leaves() -> Bool {
  (track, voice) = (song.track(size, has_drums: false), song.voice(size, intro_bars: 2))
  moved = Take(retake, track, voice, leak_of_two(track, 3, 0.5, 2.5))
  moved.follows("a stronger speaker", [found_by(10.0), Due { lag: 9552, after: 20.0, by: 30.0 }])
    and moved.changes[0].delay == 9006
}

// A second speaker is 3 to 6 dB weaker than the first, and then the other way round.
fn prefers_the_stronger(seed: Int) -> Bool {
  var rng = random.new(3000 + seed)
  draw = Draw(edit rng, seed + 1, 12)
  Settings { sample_rate: rate, weights, .. } = draw.settings
  lag = rng.below(rate / 5)
  apart = min(weights, rate / 10)
  other = (lag + rng.between(apart, rate / 5 - apart)) % (rate / 5)
  weaker = F32(0.5 + 0.2 * rng.float())
  (first, second) = (draw.leak(lag), draw.leak(other))
  leak = List.filled_by(first.size, i => {
    if i < 6 * rate { first[i] + weaker * second[i] } else { weaker * first[i] + second[i] }
  })

  draw.follows("two speakers", leak, [draw.due(lag, lag, 2.0), draw.due(other, 6 * rate, 5.0)])
}

// The delay is over half a second, and a speaker that's 2 to 8 dB weaker is heard almost at once.
fn keeps_a_late_speaker(seed: Int) -> Bool {
  var rng = random.new(8000 + seed), draw = Draw(edit rng, seed + 1, 6)
  rate = draw.settings.sample_rate
  draw.settings = Settings { ..draw.settings, longest_delay: rate }
  (delay, other) = (rng.between(rate / 2, rate - draw.settings.weights), rng.below(rate / 10))
  keeps_beside(draw, delay, other, F32(0.4 + 0.4 * rng.float()), seconds: 2.0)
}

// The second speaker goes from 10 dB weaker to 10 dB stronger.
fn leaves_for_a_stronger_one(seed: Int, chords: [F32], voice: [F32]) -> Bool {
  var rng = random.new(12_000 + seed)
  pair = Pair(edit rng, seed, chords, voice)
  Pair { draw, lags: (lag, other), .. } = pair
  at = 12 * draw.settings.sample_rate
  due = [draw.due(lag, lag, 10.0), draw.due(other, at, 15.0)]
  draw.follows("a stronger speaker", pair.leak(0.32, at, 3.2), due)
}

fn main() -> u8 {
  (chords, voice) = chords_and_voice()
  exit_code(
    [a_retake_leaves()]
      + List.filled_by(24, prefers_the_stronger)
      + List.filled_by(16, keeps_a_late_speaker)
      + List.filled_by(16, seed => leaves_for_a_stronger_one(seed, chords, voice))
  )
}
