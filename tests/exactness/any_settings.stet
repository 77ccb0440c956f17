// Draws settings and takes at random, and runs them through the real vector code. Each result has
// to be close to the plain version's, and the same to the last bit however it's cut into blocks.

import leakremover { Settings }
import random
import /demo/song
import /tests/helpers/demo_song { leak_of }
import /tests/helpers/report { exit_code, is_within }
import /tests/helpers/sounds { bits, scaled }
import /tests/helpers/takes { cleaned_in_blocks }
import /tests/plain/plain

const draws = 260

// The takes from this one on have an offset in the microphone.
const first_with_offset = 200

const size = 60_000
const tolerance: F32 = 1e-5

fn any_settings(edit rng: random.Rng) -> Settings {
  Settings {
    sample_rate: [8000, 11_025, 44_100, 48_000, 192_000][rng.below(5)],
    delay: rng.below(if rng.chance(0.5) { 50 } else { 3000 }),
    weights: 64 * rng.between(1, 26),
  }
}

// Scales a few stretches, which start and end abruptly.
fn scale_stretches(edit rng: random.Rng, edit audio: [F32], longest: Int, factor: F32) {
  for _ in 0..rng.below(4) {
    start = rng.below(size)
    for edit sample in audio[start..min(start + rng.below(longest), size)] { sample *= factor }
  }
}

fn agrees(seed: Int, band: [F32], voice: [F32]) -> Bool {
  var rng = random.new(seed)
  settings = any_settings(edit rng)
  start = rng.below(band.size - size)
  var track = copy band[start..start + size]
  scale_stretches(edit rng, edit track, 6000, 0.0)
  scale_stretches(edit rng, edit track, 6000, 1e-3)

  sung = scaled(voice[start..start + size], rng.float())
  var recorded = song.record(sung, leak_of(track, settings.delay, room: seed))
  if seed >= first_with_offset {
    offset = F32(0.1 * rng.float() - 0.05)
    for edit sample in recorded { sample += offset }
  }

  scale_stretches(edit rng, edit recorded, 100, 0.0)

  // With 16 bits, a quiet moment has many zeros.
  if rng.chance(0.5) {
    recorded = recorded.map(sample => (sample * 32_768.0).round() / 32_768.0)
  }

  actual = cleaned_in_blocks(settings, recorded, track, 0, size)
  for largest in [1, 20, 512] {
    audio = cleaned_in_blocks(settings, recorded, track, 0, largest)
    if bits(audio) != bits(actual) {
      Console.print("take {seed}, {settings}: blocks of up to {largest} changed the result")
      return false
    }
  }

  expected = plain.clean(recorded, track, settings.sample_rate, settings.delay, settings.weights)
  is_within("take {seed}, {settings}", actual, expected, tolerance)
}

fn main() -> u8 {
  band = song.track(4 * song.bar)
  voice = song.voice(4 * song.bar, intro_bars: 1)
  exit_code(List.filled_by(draws, seed => agrees(seed, band, voice)))
}
