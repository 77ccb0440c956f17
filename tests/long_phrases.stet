// The leak stays down through a long phrase, and a microphone that's moved is still learned again.

import leakremover { Settings }
import /demo/song { beat, sample_rate }
import /tests/helpers/demo_song { filled, given, leak_of, mellow, ringing, size }
import /tests/helpers/report { exit_code, meets }
import /tests/helpers/sounds { scaled }
import /tests/helpers/takes { Take }

const many_weights = Settings { ..given, weights: 4096 }

fn main() -> u8 {
  track = song.track(size)
  voice = song.voice(size, intro_bars: 2)
  leak = leak_of(track, given.delay)
  moved_at = 20 * sample_rate
  moved = leak_of(track, given.delay, room: 2)[..moved_at] + leak[moved_at..]

  long = filled(voice, [23, 39, 55, 71, 87])
  longer = filled(voice, [31, 55, 79])
  hurried = ringing(scaled(filled(voice, [], beat / 2), 0.4))

  results = [
    meets("9 s phrases", Take(given, track, long, leak).worst_gain(), 12.0),
    meets("13.8 s phrases", Take(given, track, longer, leak).worst_gain(), 12.0),
    meets("loud phrases", Take(given, track, scaled(longer, 4.0), leak).worst_gain(), 12.0),
    meets("a faint leak", Take(given, track, longer, scaled(leak, 0.1)).worst_gain(), 10.0),
    meets("no breaths", Take(given, track, filled(voice, []), leak).worst_gain(), 12.0),
    meets("short breaths that ring", Take(given, track, hurried, leak).worst_gain(), 12.0),
    meets("every breath", Take(given, track, voice, leak).gain(10.0, 60.0), 16.0),
    meets("a microphone that was moved", Take(given, track, voice, moved).gain(40.0, 60.0), 13.0),
  ]

  // These are the hardest to tell apart: a voice that's like a leak, a leak that the introduction
  // was too short to learn, and a new leak that's 40 dB under the voice.
  ballads = List.filled_by(6, seed => {
    meets("ballad {seed}", Take(given, track, mellow(seed), leak).worst_gain(), 12.0)
  })

  large = Take(many_weights, track, filled(voice, []), leak)
  large_with_breaths = Take(many_weights, track, longer, leak)
  drowned = Take(given, track, scaled(longer, 4.0), scaled(moved, 0.1))
  hardest = [
    meets("a large filter", large.worst_gain(), 6.0),
    meets("a large filter with a few breaths", large_with_breaths.worst_gain(), 6.0),
    meets("a faint leak that moved under loud phrases", drowned.gain(40.0, 50.0), 3.0),
  ]

  exit_code(results + ballads + hardest)
}
