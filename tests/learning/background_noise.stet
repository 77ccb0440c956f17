// Steady background noise doesn't let singing undo what was learned.

import random
import /demo/song
import /tests/helpers/any_session { any_leak, any_level, any_singing }
import /tests/helpers/demo_song { filled, given, leak_of, size, with_and_without_search }
import /tests/helpers/report { exit_code, meets }
import /tests/helpers/sounds { noisy, scaled, silence }
import /tests/helpers/takes { Take }

// The noise counts as part of the voice, and is 35 dB under it.
fn lasts_through_noise(name: Str, track: [F32], sung: [F32]) -> List<Bool> {
  voice = noisy(sung, 0.003)
  leak = scaled(leak_of(track), 0.1)
  with_and_without_search.map(((way, settings)) => {
    meets("{name}, with {way}", Take(settings, track, voice, leak).worst_gain(), 10.0)
  })
}

fn loudness(audio: [F32]) -> F64 {
  (audio.sum(sample => F64(sample).powi(2)) / F64(audio.size)).sqrt()
}

// Turns white noise into pink, as from a fan, of about the same loudness.
fn pink(hiss: [F32]) -> List<F32> {
  var low = F32(0), middle = F32(0), high = F32(0), audio = List<F32>()
  for sample in hiss {
    low = 0.99765 * low + 0.099 * sample
    middle = 0.963 * middle + 0.2965 * sample
    high = 0.57 * high + 1.0527 * sample
    audio.push((low + middle + high + 0.1848 * sample) / 3.0)
  }

  audio
}

// The noise is white and 5 to 15 dB under the leak, or pink and 20 dB under it. It counts as part
// of the voice, which is at least 25 dB over it. A voice that may swell and sink is 40 dB over it.
fn stays_learned_in_noise(seed: Int, track: [F32], voice: [F32]) -> Bool {
  var rng = random.new(1000 + seed)
  leak = scaled(any_leak(edit rng, track), any_level(edit rng, 0.1, 1.0))
  hiss = noisy(silence(size), 0.56 * loudness(leak), seed)
  noise = match seed % 3 {
    0 => hiss
    1 => scaled(hiss, any_level(edit rng, 0.32, 1.0))
    else => scaled(pink(hiss), 0.18)
  }

  (singing, ratio) = match rng.below(3) {
    0 => (copy voice, any_level(edit rng, 18.0, 100.0))
    1 => (filled(voice, []), any_level(edit rng, 18.0, 100.0))
    else => (any_singing(edit rng, voice), 100.0)
  }

  sung = scaled(singing, ratio * loudness(noise) / loudness(singing))
  heard = List.filled_by(size, i => sung[i] + noise[i])

  // Pink noise is loudest among the bass's notes, and some of it is learned along with them.
  least = if seed % 3 == 2 { 8.0 } else { 10.0 }
  meets("noise {seed}", Take(given, track, heard, leak).worst_gain(), least)
}

fn main() -> u8 {
  (track, voice) = (song.track(size), song.voice(size, intro_bars: 2))
  exit_code(
    lasts_through_noise("noise and no breaths", track, filled(voice, []))
      + lasts_through_noise("noise and breaths", track, voice)
      + List.filled_by(48, seed => stays_learned_in_noise(seed, track, voice))
  )
}
