// The leak stays down through a long phrase, and a microphone that's moved is still learned again.

import leakremover { Settings }
import random
import /demo/song { beat, sample_rate }
import /tests/helpers/any_session { any_leak, any_level, any_singing }
import /tests/helpers/demo_song { filled, found_by, given, leak_of, mellow, ringing, search, size }
import /tests/helpers/report { exit_code, meets }
import /tests/helpers/sounds { scaled }
import /tests/helpers/takes { Take }

// The breaths that leave phrases of 13.8 seconds.
const few_breaths = [31, 55, 79]

// The microphone is moved to the usual room after 20 seconds.
fn moved(track: [F32]) -> List<F32> {
  at = 20 * sample_rate
  leak_of(track, given.delay, room: 2)[..at] + leak_of(track, given.delay)[at..]
}

fn owners_limits(track: [F32], voice: [F32]) -> List<Bool> {
  leak = leak_of(track, given.delay)
  (long, longer) = (filled(voice, [23, 39, 55, 71, 87]), filled(voice, few_breaths))
  hurried = ringing(scaled(filled(voice, [], beat / 2), 0.4))
  [
    meets("9 s phrases", Take(given, track, long, leak).worst_gain(), 12.0),
    meets("13.8 s phrases", Take(given, track, longer, leak).worst_gain(), 12.0),
    meets("loud phrases", Take(given, track, scaled(longer, 4.0), leak).worst_gain(), 12.0),
    meets("a faint leak", Take(given, track, longer, scaled(leak, 0.1)).worst_gain(), 10.0),
    meets("no breaths", Take(given, track, filled(voice, []), leak).worst_gain(), 12.0),
    meets("short breaths that ring", Take(given, track, hurried, leak).worst_gain(), 12.0),
    meets("every breath", Take(given, track, voice, leak).gain(10.0, 60.0), 16.0),
    meets(
      "a microphone that was moved",
      Take(given, track, voice, moved(track)).gain(40.0, 60.0),
      13.0,
    ),
  ]
}

// These are the hardest to tell apart: a voice that's like a leak, a leak that the introduction was
// too short to learn, and a new leak that's 40 dB under the voice.
fn hardest_phrases(track: [F32], voice: [F32]) -> List<Bool> {
  (leak, longer) = (leak_of(track, given.delay), filled(voice, few_breaths))
  ballads = List.filled_by(6, seed => {
    meets("ballad {seed}", Take(given, track, mellow(seed), leak).worst_gain(), 12.0)
  })

  many_weights = Settings { ..given, weights: 4096 }
  large = Take(many_weights, track, filled(voice, []), leak)
  large_with_breaths = Take(many_weights, track, longer, leak)
  drowned = Take(given, track, scaled(longer, 4.0), scaled(moved(track), 0.1))
  ballads + [
    meets("a large filter", large.worst_gain(), 6.0),
    meets("a large filter with a few breaths", large_with_breaths.worst_gain(), 6.0),
    meets("a faint leak that moved under loud phrases", drowned.gain(40.0, 50.0), 3.0),
  ]
}

fn lasts_with_a_search(name: Str, track: [F32], voice: [F32], leak: [F32], least: F64) -> Bool {
  sung = Take(search, track, voice, leak)
  sung.follows(name, [found_by(2.2)]) and meets(name, sung.worst_gain(), least)
}

fn searched_phrases(track: [F32], voice: [F32]) -> List<Bool> {
  (leak, unbroken) = (leak_of(track), filled(voice, []))
  [
    lasts_with_a_search("an unbroken phrase", track, unbroken, leak, 12.0),
    lasts_with_a_search("a loud one", track, scaled(unbroken, 4.0), leak, 12.0),
    lasts_with_a_search("a ballad", track, mellow(3), leak, 12.0),
    lasts_with_a_search("a faint leak", track, unbroken, scaled(leak, 0.1), 10.0),
  ]
}

fn stays_learned(seed: Int, track: [F32], voice: [F32]) -> Bool {
  var rng = random.new(seed)
  leak = scaled(any_leak(edit rng, track), any_level(edit rng, 0.1, 4.0))
  sung = Take(given, track, any_singing(edit rng, voice), leak)
  meets("singing {seed}", sung.worst_gain(), 10.0)
}

fn main() -> u8 {
  (track, voice) = (song.track(size), song.voice(size, intro_bars: 2))
  exit_code(
    owners_limits(track, voice)
      + hardest_phrases(track, voice)
      + searched_phrases(track, voice)
      + List.filled_by(24, seed => stays_learned(seed, track, voice))
  )
}
