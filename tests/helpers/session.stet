// A minute of the demo's song, for tests that vary how it's sung and how it leaks.

import leakremover { Remover, Settings, WeightCount }
import math { tau }
import random
import /demo/song { bar, beat, sample_rate }

pub const size = 60 * sample_rate
pub const settings = Settings { sample_rate, delay: 2400 }

// Fills each breath after the introduction by repeating the beat before it, for `length` samples.
// The breaths on the beats in `kept` are left.
pub fn filled(voice: [F32], kept: [Int], length: Size = beat) -> List<F32> {
  var audio = copy voice
  for breath in 15..size / beat by 8 {
    if kept.has(breath) { continue }
    for i in breath * beat..breath * beat + length { audio[i] = voice[i - beat] }
  }

  audio
}

// Adds a dense tail that falls by 60 dB in a beat, and is 6 dB weaker in all than the voice.
pub fn ringing(voice: [F32]) -> List<F32> {
  var rng = random.new(4), tail = List<song.Echo>()
  for start in 1..beat by 16 {
    gain = rng.normal() * 1e-3.pow(F64(start) / F64(beat))
    tail.push(song.Echo { lag: start + rng.below(16), gain: F32(gain) })
  }

  factor = F32(0.5 / tail.sum(echo => F64(echo.gain).powi(2)).sqrt())
  rung = song.leak(voice, tail, 0)
  List.filled_by(voice.size, i => voice[i] + factor * rung[i])
}

// A ballad without a breath, which is much easier to predict from the track than the demo's voice.
// Each note lasts a bar, is within 9 cents of the chord's, and has weak harmonics.
pub fn mellow(seed: Int) -> List<F32> {
  var rng = random.new(seed), audio = List.filled(size, F32(0))
  for start in 2 * bar..size by bar {
    note = song.chords[start / bar % song.chords.size][rng.below(3)]
    pitch = song.hertz(note) * (0.995 + 0.01 * rng.float())
    level = 0.1 * 0.1.pow(rng.float())
    for i in 0..bar {
      time = F64(i) / F64(sample_rate)
      phase = pitch * (tau * time + 0.015 / 5.5 * (tau * 5.5 * time).sin())
      tone = [1.0, 2.0, 3.0].sum(k => (k * phase).sin() / k.pow(1.5))
      audio[start + i] = F32(level * tone * min(1.0, F64(min(i, bar - i)) / 2000.0))
    }
  }

  audio
}

pub data Session { voice: List<F32>, recorded: List<F32>, cleaned: List<F32> }

pub fn Session.new(track: [F32], voice: [F32], leak: [F32], weights: WeightCount = 768) -> Session {
  recorded = song.record(voice, leak)
  var remover = Remover.new(Settings { ..settings, weights }), cleaned = copy recorded
  remover.clean(edit cleaned, track)
  Session { voice, recorded, cleaned }
}

// The decibels gained from the second `first` up to the second `last`.
pub fn Session.gain(self, first: Int, last: Int) -> F64 {
  (start, end) = (first * sample_rate, last * sample_rate)
  song.improvement(@voice[start..end], @recorded[start..end], @cleaned[start..end])
}

// The gain in the worst five-second stretch after the first ten seconds.
pub fn Session.worst_gain(self) -> F64 {
  var worst = F64.infinity()
  for second in 10..60 by 5 { worst = min(worst, @gain(second, second + 5)) }
  worst
}

pub fn meets(name: Str, decibels: F64, least: F64) -> Bool {
  Console.print("{name}: {decibels.to_fixed(1)} dB, and at least {least.to_fixed(1)} is needed")
  decibels >= least
}
