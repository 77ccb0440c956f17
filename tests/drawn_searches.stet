// Draws songs, singers, rooms and settings, and checks which delays a search sets, and when.

import leakremover { Settings }
import random
import /demo/song { Echo }
import /tests/helpers/any_search { Draw, any_room }
import /tests/helpers/demo_song { retake }
import /tests/helpers/report { exit_code }
import /tests/helpers/sounds { dulled, noisy, scaled, silence }
import /tests/helpers/takes { Take }

// A second speaker is 3 to 6 dB weaker than the first, and then the other way round.
fn prefers_the_stronger(seed: Int) -> Bool {
  var rng = random.new(3000 + seed)
  draw = Draw(edit rng, seed + 1, 12)
  Settings { sample_rate: rate, weights, .. } = draw.settings
  lag = rng.below(rate / 5)
  apart = min(weights, rate / 10)
  other = (lag + rng.between(apart, rate / 5 - apart)) % (rate / 5)
  weaker = F32(0.5 + 0.2 * rng.float())
  (first, second) = (draw.leak(lag), draw.leak(other))
  leak = List.filled_by(first.size, i => {
    if i < 6 * rate { first[i] + weaker * second[i] } else { weaker * first[i] + second[i] }
  })

  draw.follows("two speakers", leak, [draw.due(lag, lag, 2.0), draw.due(other, 6 * rate, 5.0)])
}

// The echo is anywhere in the first half of the span, and often at one end of that. It may be past
// the longest delay.
fn keeps_a_right_delay(seed: Int) -> Bool {
  var rng = random.new(5000 + seed)
  draw = Draw(edit rng, seed, 6)
  half = draw.settings.weights / 2
  delay = if rng.chance(0.25) { draw.longest } else { rng.between(1, draw.longest) }
  lag = delay + [0, half - 1, rng.below(half), rng.below(half)][rng.below(4)]
  draw.retake(delay, draw.leak(lag))
    .keeps("a retake at {lag}, {draw.name}", by: draw.second(lag) + 2.0)
}

// The delay misses the echo by a sample, covers only the room's reflections, or is anywhere else.
fn replaces_a_wrong_delay(seed: Int) -> Bool {
  var rng = random.new(6000 + seed)
  draw = Draw(edit rng, seed, 6)
  half = draw.settings.weights / 2
  lag = rng.between(half + 1, draw.longest - half)
  elsewhere = if rng.chance(0.5) {
    rng.between(1, lag - half)
  } else {
    rng.between(lag + 1, draw.longest)
  }

  delay = [lag - half, lag + 1, lag + rng.between(1, half), elsewhere][rng.below(4)]
  replaced = draw.retake(delay, draw.leak(lag))
  replaced.follows("a retake from {delay}, {draw.name}", [draw.due(lag, lag, 2.0)])
    and replaced.started_over()
}

// A second speaker is up to 2 dB weaker than the one that the last take found. It's just outside
// the first half of the span, or up to a fifth of a second sooner.
fn keeps_one_of_two_speakers(seed: Int) -> Bool {
  var rng = random.new(7000 + seed)
  draw = Draw(edit rng, seed + 1, 6)
  Settings { sample_rate: rate, weights, .. } = draw.settings
  delay = rng.between(weights / 2, draw.longest - weights / 2)
  other = [
    delay - rng.between(1, weights / 2),
    delay + rng.between(weights / 2, weights),
    rng.between(max(delay - rate / 5, 0), delay - 1),
  ][rng.below(3)]
  keeps_beside(draw, delay, other, F32(0.8 + 0.2 * rng.float()), seconds: 3.0)
}

// The delay is over half a second, and a speaker that's 2 to 8 dB weaker is heard almost at once.
fn keeps_a_late_speaker(seed: Int) -> Bool {
  var rng = random.new(8000 + seed), draw = Draw(edit rng, seed + 1, 6)
  rate = draw.settings.sample_rate
  draw.settings = Settings { ..draw.settings, longest_delay: rate }
  (delay, other) = (rng.between(rate / 2, rate - draw.settings.weights), rng.below(rate / 10))
  keeps_beside(draw, delay, other, F32(0.4 + 0.4 * rng.float()), seconds: 2.0)
}

// Whether a retake keeps its delay, within so many seconds of its echo, when there's a weaker one.
fn keeps_beside(draw: Draw, delay: Size, other: Size, weaker: F32, seconds: F64) -> Bool {
  lag = delay + draw.settings.weights / 8
  (first, second) = (draw.leak(lag), draw.leak(other))
  draw.retake(delay, List.filled_by(first.size, i => first[i] + weaker * second[i]))
    .keeps("a retake at {lag}, beside {other}, {draw.name}", by: draw.second(lag) + seconds)
}

// A recording whose leak has no treble, or that has none at all. The cut is from 3,400 Hz up to
// twice that, as far as the sample rate allows.
fn dull_recording(edit rng: random.Rng, draw: Draw, voice: [F32], leak: [F32]) -> List<F32> {
  rate = draw.settings.sample_rate
  hertz = min(if rng.chance(0.5) { 3400.0 } else { 3400.0 * (1.0 + rng.float()) }, 0.45 * F64(rate))
  if rng.chance(0.5) {
    song.record(voice, dulled(leak, hertz, rate))
  } else {
    dulled(song.record(voice, leak), hertz, rate)
  }
}

// Half of these are retakes, whose delay is right until the jump. The owner's cases allow 2.3
// seconds from when the leak arrives.
fn dull_leak_is_followed(seed: Int) -> Bool {
  var rng = random.new(9000 + seed)
  draw = Draw(edit rng, seed + 1, 12)
  Settings { sample_rate: rate, weights, .. } = draw.settings
  lag = rng.between(weights / 4, draw.longest)
  later = (lag + rng.between(weights, draw.longest - weights / 2)) % draw.longest
  jump = rng.between(5 * rate, 7 * rate)
  leak = draw.leak(lag)[..jump] + draw.leak(later)[jump..]
  settings = Settings {
    ..draw.settings,
    delay: if rng.chance(0.5) { lag - weights / 8 } else { 0 },
  }

  recorded = dull_recording(edit rng, draw, draw.voice, leak)
  Take.of_recording(settings, draw.track, draw.voice, recorded)
    .follows("dull, from {lag} to {later}, {draw.name}", [
      draw.due(lag, lag, 2.3),
      draw.due(later, jump, 5.0),
    ])
}

fn finds_nothing_dull(seed: Int) -> Bool {
  var rng = random.new(10_000 + seed)
  draw = Draw(edit rng, seed + 1, 20, has_drums: rng.chance(0.5))
  voice = noisy(draw.voice, if rng.chance(0.5) { 0.003 } else { 0.0 }, seed)
  recorded = dull_recording(edit rng, draw, voice, silence(voice.size))
  Take.of_recording(draw.settings, draw.track, voice, recorded)
    .follows("dull, with headphones, {draw.name}", [])
}

fn demo_room(edit rng: random.Rng) -> List<Echo> {
  echoes = song.room(rng.below(1000))
  echoes.map(echo => Echo { ..echo, lag: echo.lag - echoes[0].lag })
}

// Two speakers have rooms of their own, with direct sounds of the same strength. Half of the tracks
// are the demo's chords, whose plucked notes say the least about an echo's strength.
data Pair { draw: Draw, lags: (Size, Size), leaks: (List<F32>, List<F32>) }

fn Pair.new(edit rng: random.Rng, seed: Int, chords: [F32], voice: [F32]) -> Pair {
  var draw = Draw(edit rng, seed + 1, chords.size / song.sample_rate, has_drums: seed % 8 == 1)
  var room = any_room(edit rng, draw.settings.sample_rate)
  if seed % 2 == 0 {
    (draw.name, draw.track, draw.voice) = ("the demo's chords, draw {seed}", chords, voice)
    draw.settings = Settings { sample_rate: song.sample_rate, longest_delay: 24_000 }
    (draw.room, room) = (demo_room(edit rng), demo_room(edit rng))
  }

  Settings { sample_rate: rate, weights, .. } = draw.settings
  lag = rng.below(rate / 5)
  apart = min(weights / 2, rate / 10)
  furthest = if rng.chance(0.7) { min(3 * apart, rate / 5 - apart) } else { rate / 5 - apart }
  other = (lag + rng.between(apart, furthest)) % (rate / 5)
  factor = F64(draw.room[0].gain / room[0].gain)
  leaks = (draw.leak(lag), scaled(song.leak(draw.track, room, other), factor))
  Pair { draw, lags: (lag, other), leaks }
}

// The second speaker's leak is multiplied by one factor until the sample `at`, and then the other.
fn Pair.leak(self, before: F32, at: Size, after: F32) -> List<F32> {
  List.filled_by(
    @leaks.0.size,
    i => @leaks.0[i] + @leaks.1[i] * if i < at { before } else { after },
  )
}

// Whichever of two speakers within 1 dB is found, if either is, the delay then stays. Most of these
// are retakes, which may start with the one that measures weaker.
fn stays_between_equals(seed: Int, chords: [F32], voice: [F32]) -> Bool {
  var rng = random.new(11_000 + seed)
  pair = Pair(edit rng, seed, chords, voice)
  factor = F32(0.89 + 0.23 * rng.float())
  hint = if rng.chance(0.8) { max(pair.lags.0 - pair.draw.settings.weights / 8, 0) } else { 0 }
  changes = pair.draw.retake(hint, pair.leak(factor, 0, factor)).changes
  Console.print("equal speakers at {pair.lags}, {pair.draw.name}: {changes}")
  changes.size <= 1
}

// The second speaker goes from 10 dB weaker to 10 dB stronger. Never moving would pass the other.
fn leaves_for_a_stronger_one(seed: Int, chords: [F32], voice: [F32]) -> Bool {
  var rng = random.new(12_000 + seed)
  pair = Pair(edit rng, seed, chords, voice)
  Pair { draw, lags: (lag, other), .. } = pair
  at = 12 * draw.settings.sample_rate
  due = [draw.due(lag, lag, 10.0), draw.due(other, at, 15.0)]
  draw.follows("a stronger speaker", pair.leak(0.32, at, 3.2), due)
}

fn pairs_of_speakers() -> List<Bool> {
  size = 30 * song.sample_rate
  (chords, voice) = (song.track(size, has_drums: false), song.voice(size, intro_bars: 2))
  List.filled_by(40, seed => stays_between_equals(seed, chords, voice))
    + List.filled_by(16, seed => leaves_for_a_stronger_one(seed, chords, voice))
}

fn main() -> u8 {
  results = match Env.args() {
    ["retakes"] => List.filled_by(32, keeps_a_right_delay)
      + List.filled_by(32, replaces_a_wrong_delay)
      + List.filled_by(32, keeps_one_of_two_speakers)
      + List.filled_by(16, keeps_a_late_speaker)
    ["dull"] => List.filled_by(48, dull_leak_is_followed) + List.filled_by(16, finds_nothing_dull)
    ["speakers"] => pairs_of_speakers()
    else => List.filled_by(24, prefers_the_stronger)
  }

  exit_code(results)
}
