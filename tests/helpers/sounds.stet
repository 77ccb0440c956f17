// Makes, changes and measures audio, for all of the tests.

import math { pi, tau }
import random
import /demo/song { sample_rate }

pub fn silence(count: Size) -> List<F32> { List.filled(count, F32(0)) }

// White noise from `-level` to `level`.
pub fn noise(seed: Int, count: Size, level: F64 = 0.5) -> List<F32> {
  var rng = random.new(seed)
  List.filled_by(count, _ => F32(level * (2.0 * rng.float() - 1.0)))
}

// A sine that starts and stops abruptly.
pub fn tone(hertz: F64, level: F64, count: Size, rate: Size) -> List<F32> {
  List.filled_by(count, i => F32(level * (tau * hertz * F64(i) / F64(rate)).sin()))
}

// A sine that fades in and out over 5 ms.
pub fn pure_note(hertz: F64, level: F64, count: Size, rate: Size) -> List<F32> {
  List.filled_by(count, i => {
    edge = min(1.0, F64(min(i, count - i)) / (0.005 * F64(rate)))
    F32(level * edge * (tau * hertz * F64(i) / F64(rate)).sin())
  })
}

pub fn scaled(audio: [F32], factor: F64) -> List<F32> { audio.map(sample => sample * F32(factor)) }

pub fn raised(audio: [F32], offset: F64) -> List<F32> { audio.map(sample => sample + F32(offset)) }

// The audio with its first `count` samples silenced.
pub fn silenced(audio: [F32], count: Size) -> List<F32> { silence(count) + audio[count..] }

// Adds white noise with this root mean square.
pub fn noisy(audio: [F32], level: F64, seed: Int = 5) -> List<F32> {
  var rng = random.new(seed)
  audio.map(sample => sample + F32(level * rng.normal()))
}

// Cuts off all above `hertz`, by a Blackman-windowed sinc of 129 taps that adds no delay.
pub fn dulled(audio: [F32], hertz: F64, rate: Size = sample_rate) -> List<F32> {
  width = 2.0 * hertz / F64(rate)
  taps = List.filled_by(129, lag => {
    (x, turn) = (pi * F64(lag - 64), tau * F64(lag) / 128.0)
    sinc = if lag == 64 { width } else { (width * x).sin() / x }
    song.Echo { lag, gain: F32(sinc * (0.42 - 0.5 * turn.cos() + 0.08 * (2.0 * turn).cos())) }
  })

  copy song.leak(audio + silence(64), taps, 0)[64..]
}

// The sum of the echoes at each lag and gain.
pub fn echoed(track: [F32], echoes: [(Int, F64)]) -> List<F32> {
  var audio = List.filled(track.size, F32(0))
  for (lag, gain) in echoes {
    for i in lag..track.size { audio[i] += F32(gain) * track[i - lag] }
  }

  audio
}

// For comparing audio exactly, where `==` would take -0 for 0.
pub fn bits(audio: [F32]) -> List<u32> { audio.map(sample => sample.bits()) }

// It's infinite if there's a NaN, so that no limit lets one through.
pub fn peak(audio: [F32]) -> F32 {
  var most = F32(0)
  for sample in audio { most = max(most, sample.abs()) }
  if audio.all(sample => sample.is_finite()) { most } else { F32.infinity() }
}

// How far apart the two are at the sample where they differ most.
pub fn distance(a: [F32], b: [F32]) -> F32 {
  require a.size == b.size

  peak(List.filled_by(a.size, i => a[i] - b[i]))
}
