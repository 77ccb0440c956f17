// The leak stays down through a long phrase, and a microphone that's moved is still learned again.

import /demo/song { beat, sample_rate }
import /tests/helpers/session { Session, filled, meets, mellow, ringing, settings, size }
import /tests/helpers/sounds { scaled }

fn main() -> u8 {
  track = song.track(size)
  voice = song.voice(size, intro_bars: 2)
  leak = song.leak(track, song.room(1), settings.delay)
  moved_at = 20 * sample_rate
  moved = song.leak(track, song.room(2), settings.delay)[..moved_at] + leak[moved_at..]

  long = filled(voice, [23, 39, 55, 71, 87])
  longer = filled(voice, [31, 55, 79])
  hurried = ringing(scaled(filled(voice, [], beat / 2), 0.4))

  results = [
    meets("9 s phrases", Session(track, long, leak).worst_gain(), 12.0),
    meets("13.8 s phrases", Session(track, longer, leak).worst_gain(), 12.0),
    meets("loud phrases", Session(track, scaled(longer, 4.0), leak).worst_gain(), 12.0),
    meets("a faint leak", Session(track, longer, scaled(leak, 0.1)).worst_gain(), 10.0),
    meets("no breaths", Session(track, filled(voice, []), leak).worst_gain(), 12.0),
    meets("short breaths that ring", Session(track, hurried, leak).worst_gain(), 12.0),
    meets("every breath", Session(track, voice, leak).gain(10, 60), 16.0),
    meets("a microphone that was moved", Session(track, voice, moved).gain(40, 60), 13.0),
  ]

  // These are the hardest to tell apart: a voice that's like a leak, a leak that the introduction
  // was too short to learn, and a new leak that's 40 dB under the voice.
  ballads = List.filled_by(6, seed => {
    meets("ballad {seed}", Session(track, mellow(seed), leak).worst_gain(), 12.0)
  })

  large = Session(track, filled(voice, []), leak, weights: 4096)
  large_with_breaths = Session(track, longer, leak, weights: 4096)
  drowned = Session(track, scaled(longer, 4.0), scaled(moved, 0.1))
  hardest = [
    meets("a large filter", large.worst_gain(), 6.0),
    meets("a large filter with a few breaths", large_with_breaths.worst_gain(), 6.0),
    meets("a faint leak that moved under loud phrases", drowned.gain(40, 50), 3.0),
  ]

  if (results + ballads + hardest).has(false) { 1 } else { 0 }
}
