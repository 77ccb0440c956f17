// Synthesizes a practice session: a band's track, a singer, and the room between them.
// The same arguments always give the same samples.

import math { tau }
import random

pub const sample_rate = 48_000

pub const beat = sample_rate * 6 / 10  // 100 beats a minute
pub const bar = 4 * beat

// The chords C, G, A minor and F, as MIDI notes. Each lasts a bar.
pub const chords = [[60, 64, 67], [55, 59, 62], [57, 60, 64], [53, 57, 60]]

pub fn hertz(note: Int) -> F64 { 440.0 * (F64(note - 69) / 12.0).exp2() }

fn seconds_of(samples: Int) -> F64 { F64(samples) / F64(sample_rate) }

// Adds a sound that begins at `start`, and is cut off if the song ends first.
fn mix_in(edit audio: [F32], start: Size, sound: [F32]) {
  for i in 0..min(sound.size, audio.size - start) { audio[start + i] += sound[i] }
}

// Fades the first and last `edge` seconds of a sound, so that it doesn't click.
fn fade(time: F64, length: F64, edge: F64) -> F64 { min(1.0, min(time, length - time) / edge) }

// A plucked string, whose higher harmonics die away sooner.
fn pluck(note: Int, size: Size, level: F64) -> List<F32> {
  List.filled_by(size, i => {
    time = seconds_of(i)
    var sum = 0.0
    for harmonic in 1..=8 {
      h = F64(harmonic)
      sum += (tau * hertz(note) * h * time).sin() * (-time * (1.5 + h)).exp() / h
    }

    F32(level * sum * fade(time, seconds_of(size), 0.004))
  })
}

fn kick() -> List<F32> {
  List.filled_by(beat / 2, i => {
    time = seconds_of(i)
    F32(
      0.3 * (tau * (50.0 * time + 3.0 * (1.0 - (-30.0 * time).exp()))).sin() * (-20.0 * time).exp()
    )
  })
}

// A burst of noise, for a snare drum or a hi-hat.
fn hiss(edit rng: random.Rng, level: F64, decay: F64) -> List<F32> {
  List.filled_by(beat / 2, i => F32(level * rng.normal() * (-decay * seconds_of(i)).exp()))
}

// The track's bass line by itself.
pub fn bass(size: Size) -> List<F32> {
  var audio = List.filled(size, F32(0))
  notes = bass_notes()
  for start in 0..size by beat { mix_in(edit audio, start, notes[start / bar % chords.size]) }
  audio
}

fn bass_notes() -> List<List<F32>> { chords.map(chord => pluck(chord[0] - 24, beat, 0.15)) }

// The backing track: chords, a bass and perhaps drums.
pub fn track(size: Size, has_drums: Bool = true) -> List<F32> {
  var audio = List.filled(size, F32(0)), rng = random.new(1)
  strums = chords.map(chord => chord.map(note => pluck(note, beat, 0.08)))
  basses = bass_notes()
  thump = kick()
  for start in 0..size by beat {
    chord = start / bar % chords.size
    for string in strums[chord] { mix_in(edit audio, start, string) }
    mix_in(edit audio, start, basses[chord])
    if not has_drums { continue }
    mix_in(edit audio, start, if start / beat % 2 == 0 { thump } else { hiss(edit rng, 0.1, 25.0) })
    mix_in(edit audio, start + beat / 2, hiss(edit rng, 0.04, 60.0))
  }

  audio
}

// How much the throat and mouth amplify a frequency, when they shape an "ah".
fn vowel_gain(frequency: F64) -> F64 {
  [700.0, 1200.0, 2700.0].sum(formant => 1.0 / (1.0 + ((frequency - formant) / 130.0).powi(2)))
    + 0.3
}

// A sung note with vibrato, up to 17 cents out of tune.
fn sing(edit rng: random.Rng, note: Int, size: Size) -> List<F32> {
  pitch = hertz(note) * (0.99 + 0.02 * rng.float())
  gains = List.filled_by(12, i => vowel_gain(pitch * F64(i + 1)) / F64(i + 1))
  List.filled_by(size, i => {
    time = seconds_of(i)
    phase = pitch * (tau * time + 0.015 / 5.5 * (tau * 5.5 * time).sin())
    var sum = 0.0
    for k, gain in gains { sum += gain * (phase * F64(k + 1)).sin() }
    F32(0.35 * sum * fade(time, seconds_of(size), 0.04))
  })
}

// The singer waits for `intro_bars`, and then sings phrases of seven beats, with a beat to breathe.
// The notes come from the track's own chords, which is the hard case for the filter.
pub fn voice(size: Size, intro_bars: Size) -> List<F32> {
  var audio = List.filled(size, F32(0)), rng = random.new(2)
  for start in intro_bars * bar..size by beat {
    if start / beat % 8 == 7 { continue }
    note = chords[start / bar % chords.size][rng.below(3)]
    mix_in(edit audio, start, sing(edit rng, note, beat))
  }

  audio
}

// One way from the loudspeaker to the microphone. The lag is in samples.
pub data Echo { lag: Size, gain: F32 }

// The direct sound, 24 early reflections in the next 12 ms, and a faint tail that lasts 100 ms.
// Each seed gives another room.
pub fn room(seed: Int) -> List<Echo> {
  var rng = random.new(seed), echoes = List<Echo>()
  direct = rng.between(60, 120)
  echoes.push(Echo { lag: direct, gain: 0.5 })
  for _ in 0..24 {
    later = rng.between(1, 576)
    echoes.push(Echo {
      lag: direct + later,
      gain: F32(0.1 * rng.normal() * (F64(-later) / 300.0).exp()),
    })
  }

  for _ in 0..24 {
    later = rng.between(576, 4800)
    echoes.push(Echo {
      lag: direct + later,
      gain: F32(0.005 * rng.normal() * (F64(-later) / 3000.0).exp()),
    })
  }

  echoes
}

// What the microphone hears of a track that's played `delay` samples late.
pub simd fn leak(played: [F32], echoes: [Echo], delay: Size) -> List<F32> {
  var audio = List.filled(played.size, F32(0))

  // A stretch of 4,096 samples stays in the cache for all of its echoes.
  for start in 0..played.size by 4096 {
    end = min(start + 4096, played.size)
    for echo in echoes {
      lag = delay + echo.lag
      for i in max(start, lag)..end { audio[i] += echo.gain * played[i - lag] }
    }
  }

  audio
}

// What the microphone records: the voice, the leak, and a faint hiss of its own.
pub fn record(sung: [F32], leaked: [F32]) -> List<F32> {
  require sung.size == leaked.size

  var rng = random.new(3)
  List.filled_by(sung.size, i => sung[i] + leaked[i] + F32(6e-4 * (rng.float() - 0.5)))
}

// How many decibels quieter all that isn't the voice has become. Damage to the voice counts against
// it, as does any leak that's left.
pub fn improvement(sung: [F32], recorded: [F32], cleaned: [F32]) -> F64 {
  require recorded.size == sung.size, cleaned.size == sung.size

  var before = 0.0, after = 0.0
  for i, sample in sung {
    before += F64(recorded[i] - sample).powi(2)
    after += F64(cleaned[i] - sample).powi(2)
  }

  10.0 * (before / after).log10()
}
