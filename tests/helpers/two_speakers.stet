// Leaks that come from two speakers.

import leakremover { Settings }
import random
import /demo/song { Echo, sample_rate }
import ./any_search { Draw, any_room }
import ./demo_song { leak_of, search }
import ./sounds { scaled }

// The second leak is multiplied by one factor until the sample `at`, and then by the other.
fn mixed(first: [F32], second: [F32], before: F32, at: Size, after: F32) -> List<F32> {
  List.filled_by(first.size, i => first[i] + second[i] * if i < at { before } else { after })
}

// The usual leak, and that of a second speaker, which plays 9,450 late. Its factor changes at the
// 20th second.
pub fn leak_of_two(track: [F32], room: Int, before: F32, after: F32) -> List<F32> {
  mixed(leak_of(track), leak_of(track, 9450, room), before, 20 * sample_rate, after)
}

// Whether a retake keeps its delay, within so many seconds of its echo, when there's a weaker one.
pub fn keeps_beside(draw: Draw, delay: Size, other: Size, weaker: F32, seconds: F64) -> Bool {
  lag = delay + draw.settings.weights / 8
  draw.retake(delay, mixed(draw.leak(lag), draw.leak(other), weaker, 0, weaker))
    .keeps("a retake at {lag}, beside {other}, {draw.name}", by: draw.second(lag) + seconds)
}

fn demo_room(edit rng: random.Rng) -> List<Echo> {
  echoes = song.room(rng.below(1000))
  echoes.map(echo => Echo { ..echo, lag: echo.lag - echoes[0].lag })
}

// The demo's chords and voice, for as long as a `Pair` plays.
pub fn chords_and_voice() -> (List<F32>, List<F32>) {
  count = 30 * sample_rate
  (song.track(count, has_drums: false), song.voice(count, intro_bars: 2))
}

// Two speakers have rooms of their own, with direct sounds of the same strength. Half of the tracks
// are the demo's chords, whose plucked notes say the least about an echo's strength.
pub data Pair { draw: Draw, lags: (Size, Size), leaks: (List<F32>, List<F32>) }

pub fn Pair.new(edit rng: random.Rng, seed: Int, chords: [F32], voice: [F32]) -> Pair {
  var draw = Draw(edit rng, seed + 1, chords.size / sample_rate, has_drums: seed % 8 == 1)
  var room = any_room(edit rng, draw.settings.sample_rate)
  if seed % 2 == 0 {
    (draw.name, draw.track, draw.voice) = ("the demo's chords, draw {seed}", chords, voice)
    draw.settings = search
    (draw.room, room) = (demo_room(edit rng), demo_room(edit rng))
  }

  Settings { sample_rate: rate, weights, .. } = draw.settings
  lag = rng.below(rate / 5)
  apart = min(weights / 2, rate / 10)
  furthest = if rng.chance(0.7) { min(3 * apart, rate / 5 - apart) } else { rate / 5 - apart }
  other = (lag + rng.between(apart, furthest)) % (rate / 5)
  factor = F64(draw.room[0].gain / room[0].gain)
  leaks = (draw.leak(lag), scaled(song.leak(draw.track, room, other), factor))
  Pair { draw, lags: (lag, other), leaks }
}

// The factors are the second speaker's.
pub fn Pair.leak(self, before: F32, at: Size, after: F32) -> List<F32> {
  mixed(@leaks.0, @leaks.1, before, at, after)
}
