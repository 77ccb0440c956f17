// Draws sessions at random. However the singer sings, a room that's been learned stays learned, and
// however the room changes, it's learned again. One rule without the other would be easy to meet.

import random
import /demo/song { bar, beat, sample_rate }
import /tests/helpers/demo_song { filled, given, leak_of, ringing, size }
import /tests/helpers/report { exit_code, meets }
import /tests/helpers/sounds { noisy, scaled, silence, silenced }
import /tests/helpers/takes { Take }

const draws = 24

// Every ratio between the two is as likely as any other.
fn level(edit rng: random.Rng, lowest: F64, highest: F64) -> F64 {
  lowest * (highest / lowest).pow(rng.float())
}

fn any_leak(edit rng: random.Rng, track: [F32]) -> List<F32> {
  leak_of(track, given.delay, room: rng.below(1000))
}

// Few breaths or none, at any level from a whisper up, which may swell and sink or ring.
fn any_singing(edit rng: random.Rng, voice: [F32]) -> List<F32> {
  var kept = List<Int>()
  for breath in 15..size / beat by 8 {
    if rng.chance(0.2) { kept.push(breath) }
  }

  var audio = filled(voice, kept, if rng.chance(0.25) { rng.between(beat / 2, beat) } else { beat })
  if rng.chance(0.5) {
    period = F64(rng.between(1, 8) * sample_rate)
    for i in 0..size { audio[i] *= F32(0.55 + 0.45 * (F64(i) / period).sin()) }
  }

  scaled(if rng.chance(0.2) { ringing(audio) } else { audio }, level(edit rng, 0.01, 4.0))
}

fn stays_learned(seed: Int, track: [F32], voice: [F32]) -> Bool {
  var rng = random.new(seed)
  leak = scaled(any_leak(edit rng, track), level(edit rng, 0.1, 4.0))
  sung = Take(given, track, any_singing(edit rng, voice), leak)
  meets("singing {seed}", sung.worst_gain(), 10.0)
}

fn loudness(audio: [F32]) -> F64 {
  (audio.sum(sample => F64(sample).powi(2)) / F64(audio.size)).sqrt()
}

// Turns white noise into pink, as from a fan, of about the same loudness.
fn pink(hiss: [F32]) -> List<F32> {
  var low = F32(0), middle = F32(0), high = F32(0), audio = List<F32>()
  for sample in hiss {
    low = 0.99765 * low + 0.099 * sample
    middle = 0.963 * middle + 0.2965 * sample
    high = 0.57 * high + 1.0527 * sample
    audio.push((low + middle + high + 0.1848 * sample) / 3.0)
  }

  audio
}

// The noise is white and 5 to 15 dB under the leak, or pink and 20 dB under it. It counts as part
// of the voice, which is at least 25 dB over it. A voice that may swell and sink is 40 dB over it.
fn stays_learned_in_noise(seed: Int, track: [F32], voice: [F32]) -> Bool {
  var rng = random.new(1000 + seed)
  leak = scaled(any_leak(edit rng, track), level(edit rng, 0.1, 1.0))
  hiss = noisy(silence(size), 0.56 * loudness(leak), seed)
  noise = match seed % 3 {
    0 => hiss
    1 => scaled(hiss, level(edit rng, 0.32, 1.0))
    else => scaled(pink(hiss), 0.18)
  }

  (singing, ratio) = match rng.below(3) {
    0 => (copy voice, level(edit rng, 18.0, 100.0))
    1 => (filled(voice, []), level(edit rng, 18.0, 100.0))
    else => (any_singing(edit rng, voice), 100.0)
  }

  sung = scaled(singing, ratio * loudness(noise) / loudness(singing))
  heard = List.filled_by(size, i => sung[i] + noise[i])

  // Pink noise is loudest among the bass's notes, and some of it is learned along with them.
  least = if seed % 3 == 2 { 8.0 } else { 10.0 }
  meets("noise {seed}", Take(given, track, heard, leak).worst_gain(), least)
}

// The microphone moves, or the speakers are turned up or down, or they were off until then.
fn is_learned_again(seed: Int, track: [F32], voice: [F32]) -> Bool {
  var rng = random.new(seed)
  leak = scaled(any_leak(edit rng, track), level(edit rng, 0.3, 2.0))
  before = match seed % 3 {
    0 => scaled(any_leak(edit rng, track), level(edit rng, 0.3, 1.0))
    1 => scaled(leak, level(edit rng, 0.1, 2.0))
    else => scaled(leak, 0.0)
  }

  at = rng.between(10 * sample_rate, 20 * sample_rate)
  sung = Take(given, track, scaled(voice, level(edit rng, 0.01, 4.0)), before[..at] + leak[at..])
  meets("change {seed}", sung.gain(40.0, 60.0), 12.0)
}

// Leaves out the first samples, so that the remover's frames don't always fall on the beat.
fn joined_late(skipped: Size, track: [F32], voice: [F32], leak: [F32]) -> Take {
  rest = silence(skipped)
  Take(given, track[skipped..] + rest, voice[skipped..] + rest, leak[skipped..] + rest)
}

type SmallChange = moving | louder | new_reflection | band_joins | drums_join

// Whatever changes a little, by the 20th second, the last 20 have to gain nearly as much as if it
// had been that way from the start.
fn small_change_is_learned(seed: Int, band: [F32], voice: [F32]) -> Bool {
  var rng = random.new(2000 + seed)
  change = SmallChange.all[seed % SmallChange.all.size]
  (room, factor) = (song.room(rng.below(1000)), level(edit rng, 0.3, 2.0))
  at = rng.between(2, 8) * bar
  track = match change {
    :band_joins => song.bass(at) + band[at..]
    :drums_join => song.track(at, has_drums: false) + band[at..]
    :moving | :louder | :new_reflection => copy band
  }

  late = given.delay + rng.below(40)
  leak = song.leak(track, room, late)
  before = match change {
    :moving => song.leak(track, room, late + rng.between(3, 20) * (2 * rng.below(2) - 1))
    :louder => scaled(leak, level(edit rng, 0.5, 0.8))
    :new_reflection => {
      reflection = song.Echo { lag: rng.between(120, 600), gain: F32(level(edit rng, 0.1, 0.3)) }
      song.leak(track, room + [reflection], late)
    }
    :band_joins | :drums_join => copy leak
  }

  sung = scaled(silenced(voice, rng.between(2, 6) * bar), level(edit rng, 0.1, 4.0))
  skipped = rng.below(beat)
  changed = joined_late(skipped, track, sung, scaled(before[..at] + leak[at..], factor))
  steady = joined_late(skipped, band, sung, scaled(song.leak(band, room, late), factor))
  meets(
    "small change {seed}, {change.name}",
    changed.gain(40.0, 60.0),
    steady.gain(40.0, 60.0) - 4.0,
  )
}

fn main() -> u8 {
  track = song.track(size)
  voice = song.voice(size, intro_bars: 2)
  results = match Env.args() {
    ["noise"] => List.filled_by(2 * draws, seed => stays_learned_in_noise(seed, track, voice))
    ["small"] => List.filled_by(60, seed => small_change_is_learned(seed, track, voice))
    else => List.filled_by(draws, seed => stays_learned(seed, track, voice))
      + List.filled_by(draws, seed => is_learned_again(seed, track, voice))
  }

  exit_code(results)
}
