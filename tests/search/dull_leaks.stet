// A leak with little treble is found and followed like any other.

import leakremover { Settings }
import random
import /demo/song
import /tests/helpers/any_search { Draw }
import /tests/helpers/demo_song { followed_to, found_by, jumping, leak_of, retake, search, size }
import /tests/helpers/report { exit_code, meets }
import /tests/helpers/sounds { dulled, noisy, silence }
import /tests/helpers/takes { Take }

table Cut           | hertz: F64 | is_of_all: Bool {
  leak_at_3400      | 3400.0     | false
  leak_at_4000      | 4000.0     | false
  recording_at_3400 | 3400.0     | true
}

fn Cut.recording(self, voice: [F32], leak: [F32]) -> List<F32> {
  if @is_of_all {
    dulled(song.record(voice, leak), @hertz)
  } else {
    song.record(voice, dulled(leak, @hertz))
  }
}

fn is_found_and_followed(cut: Cut, track: [F32], sung: [F32]) -> List<Bool> {
  voice = if cut.is_of_all { dulled(sung, cut.hertz) } else { copy sung }
  recorded = cut.recording(sung, leak_of(track))
  searched = Take.of_recording(search, track, voice, recorded)
  retaken = Take.of_recording(retake, track, voice, recorded)
  jumped = Take.of_recording(search, track, voice, cut.recording(sung, jumping(track, 11_000)))
  [
    searched.follows("a search, {cut.name}", [found_by(2.5)]),
    meets("a search", searched.gain(10.0, 60.0), 18.0),
    retaken.keeps("a retake, {cut.name}", by: 2.5),
    meets("a retake", retaken.gain(10.0, 60.0), 18.0),
    jumped.follows("a jump, {cut.name}", [found_by(2.5), followed_to(11_000)]),
    meets("after the jump", jumped.gain(35.0, 60.0), 15.0),
  ]
}

fn headphones(track: [F32]) -> List<Bool> {
  voice = noisy(song.voice(size, intro_bars: 0), 0.003)
  recorded = Cut.recording_at_3400.recording(voice, silence(size))
  [search, retake].map(settings => {
    Take.of_recording(settings, track, voice, recorded).follows("no leak", [])
  })
}

// A recording whose leak has no treble, or that has none at all. The cut is from 3,400 Hz up to
// twice that, as far as the sample rate allows.
fn dull_recording(edit rng: random.Rng, draw: Draw, voice: [F32], leak: [F32]) -> List<F32> {
  rate = draw.settings.sample_rate
  hertz = min(if rng.chance(0.5) { 3400.0 } else { 3400.0 * (1.0 + rng.float()) }, 0.45 * F64(rate))
  if rng.chance(0.5) {
    song.record(voice, dulled(leak, hertz, rate))
  } else {
    dulled(song.record(voice, leak), hertz, rate)
  }
}

// Half of these are retakes, whose delay is right until the jump. NOTES.md allows 2.3
// seconds from when the leak arrives.
fn dull_leak_is_followed(seed: Int) -> Bool {
  var rng = random.new(9000 + seed)
  draw = Draw(edit rng, seed + 1, 12)
  Settings { sample_rate: rate, weights, .. } = draw.settings
  lag = rng.between(weights / 4, draw.longest)
  later = (lag + rng.between(weights, draw.longest - weights / 2)) % draw.longest
  jump = rng.between(5 * rate, 7 * rate)
  leak = draw.leak(lag)[..jump] + draw.leak(later)[jump..]
  settings = Settings {
    ..draw.settings,
    delay: if rng.chance(0.5) { lag - weights / 8 } else { 0 },
  }

  recorded = dull_recording(edit rng, draw, draw.voice, leak)
  Take.of_recording(settings, draw.track, draw.voice, recorded)
    .follows("dull, from {lag} to {later}, {draw.name}", [
      draw.due(lag, lag, 2.3),
      draw.due(later, jump, 5.0),
    ])
}

fn finds_nothing_dull(seed: Int) -> Bool {
  var rng = random.new(10_000 + seed)
  draw = Draw(edit rng, seed + 1, 20, has_drums: rng.chance(0.5))
  voice = noisy(draw.voice, if rng.chance(0.5) { 0.003 } else { 0.0 }, seed)
  recorded = dull_recording(edit rng, draw, voice, silence(voice.size))
  Take.of_recording(draw.settings, draw.track, voice, recorded)
    .follows("dull, with headphones, {draw.name}", [])
}

fn main() -> u8 {
  (track, voice) = (song.track(size), song.voice(size, intro_bars: 2))
  exit_code(
    Cut.all.flat_map(cut => is_found_and_followed(cut, track, voice))
      + headphones(track)
      + List.filled_by(48, dull_leak_is_followed)
      + List.filled_by(16, finds_nothing_dull)
  )
}
