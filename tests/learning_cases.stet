// The owner's cases for what's learned and kept, on a minute of the demo's song. Each is cleaned
// with a delay alone and with a search.

import leakremover { Settings }
import ./searched { Take }
import ./session { filled, meets, noisy, scaled, size }
import /demo/song { sample_rate }

const ways = [
  ("a delay alone", Settings { sample_rate, delay: 9006 }),
  ("a search", Settings { sample_rate, longest_delay: 24_000 }),
]

// The noise counts as part of the voice, and is 35 dB under it.
fn lasts_through_noise(name: Str, track: [F32], sung: [F32]) -> List<Bool> {
  voice = noisy(sung, 0.003)
  recorded = song.record(voice, scaled(song.leak(track, song.room(1), 9000), 0.1))
  ways.map(((way, settings)) => {
    meets("{name}, with {way}", Take(settings, recorded, track).worst_gain(voice), 10.0)
  })
}

fn main() -> u8 {
  (track, voice) = (song.track(size), song.voice(size, intro_bars: 2))
  results = lasts_through_noise("noise and no breaths", track, filled(voice, []))
    + lasts_through_noise("noise and breaths", track, voice)

  if results.has(false) { 1 } else { 0 }
}
