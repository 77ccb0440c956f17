// Draws how the demo's song is sung, and how it leaks at the delay of `demo_song.given`.

import random
import /demo/song { beat, sample_rate }
import ./demo_song { filled, given, leak_of, ringing, size }
import ./sounds { scaled }

// Every ratio between the two is as likely as any other.
pub fn any_level(edit rng: random.Rng, lowest: F64, highest: F64) -> F64 {
  lowest * (highest / lowest).pow(rng.float())
}

pub fn any_leak(edit rng: random.Rng, track: [F32]) -> List<F32> {
  leak_of(track, given.delay, room: rng.below(1000))
}

// Few breaths or none, at any level from a whisper up, which may swell and sink or ring.
pub fn any_singing(edit rng: random.Rng, voice: [F32]) -> List<F32> {
  var kept = List<Int>()
  for breath in 15..size / beat by 8 {
    if rng.chance(0.2) { kept.push(breath) }
  }

  var audio = filled(voice, kept, if rng.chance(0.25) { rng.between(beat / 2, beat) } else { beat })
  if rng.chance(0.5) {
    period = F64(rng.between(1, 8) * sample_rate)
    for i in 0..size { audio[i] *= F32(0.55 + 0.45 * (F64(i) / period).sin()) }
  }

  scaled(if rng.chance(0.2) { ringing(audio) } else { audio }, any_level(edit rng, 0.01, 4.0))
}
