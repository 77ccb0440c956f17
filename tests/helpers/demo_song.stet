// A minute of the demo's song, for tests that vary how it's sung and how it leaks.

import leakremover { Settings }
import math { tau }
import random
import /demo/song { bar, beat, sample_rate }
import ./sounds { silenced }
import ./takes { Due }

pub const size = 60 * sample_rate

pub const given = Settings { sample_rate, delay: 2400 }
pub const search = Settings { sample_rate, longest_delay: 24_000 }

// Unless a test says otherwise, a song that's searched is played this many samples late, in the
// demo's room. The strongest echo is then at `usual_late + direct`, and a retake's delay is right.
const usual_late = 9000
const direct = 102
pub const retake = Settings { ..search, delay: 9006 }

// Two ways to clean such a song, for rules that hold with or without a search.
pub const with_and_without_search = [
  ("a delay alone", Settings { sample_rate, delay: retake.delay }),
  ("a search", search),
]

pub fn leak_of(track: [F32], late: Size = usual_late, room: Int = 1) -> List<F32> {
  song.leak(track, song.room(room), late)
}

// The delay has to be set for `leak_of(track, late)` by this second.
pub fn found_by(second: F64, late: Size = usual_late) -> Due {
  Due { lag: late + direct, after: 0.0, by: second }
}

// The usual leak for 20 seconds, and from then on that of a track that's played `late`.
pub fn jumping(track: [F32], late: Size, room: Int = 1) -> List<F32> {
  at = 20 * sample_rate
  leak_of(track, usual_late, room)[..at] + leak_of(track, late, room)[at..]
}

// That jump has to be followed within five seconds.
pub fn followed_to(late: Size) -> Due { Due { lag: late + direct, after: 20.0, by: 25.0 } }

// A voice that comes in after two beats.
pub fn counted_in() -> List<F32> { silenced(song.voice(size, intro_bars: 0), 2 * beat) }

// Fills each breath after the introduction by repeating the beat before it, for `length` samples.
// The breaths on the beats in `kept` are left.
pub fn filled(voice: [F32], kept: [Int], length: Size = beat) -> List<F32> {
  var audio = copy voice
  for breath in 15..size / beat by 8 {
    if kept.has(breath) { continue }
    for i in breath * beat..breath * beat + length { audio[i] = voice[i - beat] }
  }

  audio
}

// Adds a dense tail that falls by 60 dB in a beat, and is 6 dB weaker in all than the voice.
pub fn ringing(voice: [F32]) -> List<F32> {
  var rng = random.new(4), tail = List<song.Echo>()
  for start in 1..beat by 16 {
    gain = rng.normal() * 1e-3.pow(F64(start) / F64(beat))
    tail.push(song.Echo { lag: start + rng.below(16), gain: F32(gain) })
  }

  factor = F32(0.5 / tail.sum(echo => F64(echo.gain).powi(2)).sqrt())
  rung = song.leak(voice, tail, 0)
  List.filled_by(voice.size, i => voice[i] + factor * rung[i])
}

// A ballad without a breath, which is much easier to predict from the track than the demo's voice.
// Each note lasts a bar, is within 9 cents of the chord's, and has weak harmonics.
pub fn mellow(seed: Int) -> List<F32> {
  var rng = random.new(seed), audio = List.filled(size, F32(0))
  for start in 2 * bar..size by bar {
    note = song.chords[start / bar % song.chords.size][rng.below(3)]
    pitch = song.hertz(note) * (0.995 + 0.01 * rng.float())
    level = 0.1 * 0.1.pow(rng.float())
    for i in 0..bar {
      time = F64(i) / F64(sample_rate)
      phase = pitch * (tau * time + 0.015 / 5.5 * (tau * 5.5 * time).sin())
      tone = [1.0, 2.0, 3.0].sum(k => (k * phase).sin() / k.pow(1.5))
      audio[start + i] = F32(level * tone * min(1.0, F64(min(i, bar - i)) / 2000.0))
    }
  }

  audio
}
