// The delay doesn't move between two speakers that are about as strong.

import leakremover { Settings }
import random
import /demo/song
import /tests/helpers/any_search { Draw }
import /tests/helpers/demo_song { retake, size }
import /tests/helpers/report { exit_code }
import /tests/helpers/takes { Take }
import /tests/helpers/two_speakers { Pair, chords_and_voice, keeps_beside, leak_of_two }

// The track has no drums, and the second speaker is 0.8 dB stronger.
fn a_retake_stays(room: Int) -> Bool {
  (track, voice) = (song.track(size, has_drums: false), song.voice(size, intro_bars: 2))
  Take(retake, track, voice, leak_of_two(track, room, 1.1, 1.1))
    .keeps("a second speaker in room {room}", by: 10.0)
}

// A second speaker is up to 2 dB weaker than the one that the last take found. It's just outside
// the first half of the span, or up to a fifth of a second sooner.
fn keeps_one_of_two_speakers(seed: Int) -> Bool {
  var rng = random.new(7000 + seed)
  draw = Draw(edit rng, seed + 1, 6)
  Settings { sample_rate: rate, weights, .. } = draw.settings
  delay = rng.between(weights / 2, draw.longest - weights / 2)
  other = [
    delay - rng.between(1, weights / 2),
    delay + rng.between(weights / 2, weights),
    rng.between(max(delay - rate / 5, 0), delay - 1),
  ][rng.below(3)]
  keeps_beside(draw, delay, other, F32(0.8 + 0.2 * rng.float()), seconds: 3.0)
}

// Whichever of two speakers within 1 dB is found, if either is, the delay then stays. Most of these
// are retakes, which may start with the one that measures weaker.
fn stays_between_equals(seed: Int, chords: [F32], voice: [F32]) -> Bool {
  var rng = random.new(11_000 + seed)
  pair = Pair(edit rng, seed, chords, voice)
  factor = F32(0.89 + 0.23 * rng.float())
  hint = if rng.chance(0.8) { max(pair.lags.0 - pair.draw.settings.weights / 8, 0) } else { 0 }
  changes = pair.draw.retake(hint, pair.leak(factor, 0, factor)).changes
  Console.print("equal speakers at {pair.lags}, {pair.draw.name}: {changes}")
  changes.size <= 1
}

fn main() -> u8 {
  (chords, voice) = chords_and_voice()
  exit_code(
    [3, 4].map(a_retake_stays)
      + List.filled_by(32, keeps_one_of_two_speakers)
      + List.filled_by(40, seed => stays_between_equals(seed, chords, voice))
  )
}
