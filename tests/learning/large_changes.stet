// However the room changes, it's learned again. Never learning again would be an easy way to pass
// long_phrases.stet.

import random
import /demo/song { sample_rate }
import /tests/helpers/any_session { any_leak, any_level }
import /tests/helpers/demo_song { given, size }
import /tests/helpers/report { exit_code, meets }
import /tests/helpers/sounds { scaled }
import /tests/helpers/takes { Take }

// The microphone moves, or the speakers are turned up or down, or they were off until then.
fn is_learned_again(seed: Int, track: [F32], voice: [F32]) -> Bool {
  var rng = random.new(seed)
  leak = scaled(any_leak(edit rng, track), any_level(edit rng, 0.3, 2.0))
  before = match seed % 3 {
    0 => scaled(any_leak(edit rng, track), any_level(edit rng, 0.3, 1.0))
    1 => scaled(leak, any_level(edit rng, 0.1, 2.0))
    else => scaled(leak, 0.0)
  }

  at = rng.between(10 * sample_rate, 20 * sample_rate)
  sung =
    Take(given, track, scaled(voice, any_level(edit rng, 0.01, 4.0)), before[..at] + leak[at..])
  meets("change {seed}", sung.gain(40.0, 60.0), 12.0)
}

fn main() -> u8 {
  (track, voice) = (song.track(size), song.voice(size, intro_bars: 2))
  exit_code(List.filled_by(24, seed => is_learned_again(seed, track, voice)))
}
