// Draws a song, a singer and a room, at any sample rate. It shares no sounds with the demo's song,
// which the constants were tuned on.

import math { tau }
import random
import /demo/song { Echo, hertz }

pub const seconds = 50

// What plays the chords.
pub type Instrument = piano | organ | strings

// How a note sounds. Each harmonic `h` has the level 1 / h^dullness, and fades at `decay` a second.
data Timbre { harmonics: Int, dullness: F64, decay: F64, attack: F64, vibrato: F64 = 0.0 }

fn Instrument.timbre(self) -> Timbre {
  match self {
    :piano => Timbre { harmonics: 10, dullness: 1.2, decay: 2.5, attack: 0.003 }
    :organ => Timbre { harmonics: 6, dullness: 0.7, decay: 0.0, attack: 0.01 }
    :strings => Timbre { harmonics: 12, dullness: 1.0, decay: 0.0, attack: 0.15, vibrato: 0.003 }
  }
}

pub data Song {
  rate: Size,
  // In samples. A bar has four beats, and one of the chords.
  beat: Size,
  chords: List<[Int; 3]>,
  instrument: Instrument,
  has_drums: Bool,
  // In seconds.
  length: Size = seconds,
}

pub fn Song.new(edit rng: random.Rng, rate: Size) -> Song {
  scale = if rng.chance(0.5) { [0, 2, 4, 5, 7, 9, 11] } else { [0, 2, 3, 5, 7, 8, 10] }
  key = rng.between(52, 63)
  Song {
    rate,
    beat: rate * 60 / rng.between(70, 150),
    chords: List.filled_by(rng.between(2, 8), _ => {
      root = rng.below(7)
      [key + scale[root], key + scale[(root + 2) % 7], key + scale[(root + 4) % 7]]
    }),
    instrument: Instrument.all[rng.below(3)],
    has_drums: rng.chance(0.6),
  }
}

fn Song.chord_at(self, sample: Size) -> [Int; 3] { @chords[sample / (4 * @beat) % @chords.size] }

simd fn Song.add_note(self, edit audio: [F32], pitch: F64, level: F64, timbre: Timbre) {
  length = F64(audio.size) / F64(@rate)
  harmonics = min(timbre.harmonics, (0.45 * F64(@rate) / pitch).to_int_clamped(1, 99))
  levels = List.filled_by(harmonics, i => level / F64(i + 1).pow(timbre.dullness))
  for i in 0..audio.size {
    time = F64(i) / F64(@rate)
    phase = pitch * (tau * time + timbre.vibrato / 6.0 * (tau * 6.0 * time).sin())

    // Each harmonic's sine comes from the two below it.
    twice_cosine = 2.0 * phase.cos()
    var below = 0.0, sine = phase.sin(), sum = 0.0
    for each_level in levels {
      sum += each_level * sine
      (below, sine) = (sine, twice_cosine * sine - below)
    }

    edge = min(1.0, min(time / timbre.attack, (length - time) / 0.02))
    audio[i] += F32(sum * edge * (-timbre.decay * time).exp())
  }
}

// Chords every two beats, a bass note on each beat, and perhaps a drum on each half beat.
pub fn Song.track(self, edit rng: random.Rng) -> List<F32> {
  var audio = List.filled(@length * @rate + 2 * @beat, F32(0))
  bass = Timbre { harmonics: 4, dullness: 1.5, decay: 3.0, attack: 0.005 }
  for start in 0..@length * @rate by @beat {
    chord = @chord_at(start)
    @add_note(edit audio[start..start + @beat], hertz(chord[rng.below(3)] - 12), 0.12, bass)
    if start / @beat % 2 == 0 {
      for note in chord {
        @add_note(edit audio[start..start + 2 * @beat], hertz(note), 0.05, @instrument.timbre())
      }
    }

    if not @has_drums { continue }
    for hit in [start, start + @beat / 2] {
      (level, decay) = (0.1 * rng.float(), 20.0 + 60.0 * rng.float())
      for i in 0..@beat / 2 {
        audio[hit + i] += F32(level * rng.normal() * (-decay * F64(i) / F64(@rate)).exp())
      }
    }
  }

  audio.truncate(@length * @rate)
  audio
}

// A low or a high voice, which comes in after two bars, and sings the chords' notes in phrases of 3
// to 12 beats. Each breath lasts a beat.
pub fn Song.voice(self, edit rng: random.Rng) -> List<F32> {
  var audio = List.filled(@length * @rate + 13 * @beat, F32(0)), start = 8 * @beat
  octave = 12 * rng.between(-1, 1)
  level = 0.3 * 0.1.pow(rng.float())
  timbre = Timbre {
    harmonics: 14,
    dullness: 0.8 + 0.6 * rng.float(),
    decay: 0.3,
    attack: 0.05,
    vibrato: 0.01 + 0.02 * rng.float(),
  }

  while start < @length * @rate {
    for _ in 0..rng.between(3, 12) {
      pitch = hertz(@chord_at(start)[rng.below(3)] + octave) * (0.99 + 0.02 * rng.float())
      @add_note(edit audio[start..start + @beat], pitch, level, timbre)
      start += @beat
    }

    start += @beat
  }

  audio.truncate(@length * @rate)
  audio
}

// The direct sound and 30 reflections within 15 ms, and a tail of 100 ms that's about 28 dB down.
pub fn room(edit rng: random.Rng, rate: Size) -> List<Echo> {
  direct = rng.between(rate / 1000, rate * 3 / 1000)
  early = rate * 12 / 1000
  level = 0.2 + 0.6 * rng.float()
  var echoes: List<Echo> = [Echo { lag: direct, gain: F32(level) }]
  for _ in 0..30 {
    echoes.push(Echo { lag: direct + rng.between(1, early), gain: F32(0.1 * level * rng.normal()) })
    late = rng.between(early, rate / 10)
    echoes.push(Echo { lag: direct + late, gain: F32(0.008 * level * rng.normal()) })
  }

  echoes
}
