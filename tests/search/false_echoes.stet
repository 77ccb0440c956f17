// No delay is set for a voice or a click, or for an echo that's past the longest delay.

import math { tau }
import random
import /demo/song { bar, beat, sample_rate }
import /tests/helpers/any_search { Draw, interrupt }
import /tests/helpers/demo_song { found_by, leak_of, mellow, ringing, search, size }
import /tests/helpers/report { exit_code }
import /tests/helpers/sounds { dulled, silence }
import /tests/helpers/takes { Take }

fn headphones(track: [F32], voice: [F32]) -> List<Bool> {
  eager = song.voice(size, intro_bars: 0)
  [
    Take(search, track, voice, silence(size)).follows("headphones", []),
    Take(search, track, eager, silence(size)).follows("and no introduction", []),
  ]
}

// A voice that's exactly in tune and in step with the lowest note of each chord, 9,000 samples
// late.
fn in_step(harmonics: Int) -> List<F32> {
  notes = song.chords.map(chord => List.filled_by(beat, i => {
    var sum = 0.0
    for h in 1..=harmonics {
      sum += (tau * song.hertz(chord[0]) * F64(h * i) / F64(sample_rate)).sin() / F64(h)
    }

    F32(0.1 * sum * min(1.0, F64(min(i, beat - i)) / 500.0))
  }))

  silence(9000) + List.filled_by(size - 9000, i => notes[i / bar % notes.size][i % beat])
}

fn voices_are_not_echoes(track: [F32]) -> List<Bool> {
  sung = song.voice(size, intro_bars: 0)
  voices = [
    ("a ballad", mellow(1)),
    ("a voice that rings on", ringing(sung)),
    ("a pure note in step", in_step(1)),
    ("a rich note in step", in_step(8)),
  ]

  voices.map(((name, voice)) => Take(search, track, voice, silence(size)).follows(name, []))
}

// The chords repeat after a beat of 28,800 samples, so the later ones also fit a lag that's in
// range.
fn later_echoes_are_ignored(track: [F32], voice: [F32], late: Size) -> Bool {
  half = size / 2
  jumped = leak_of(track)[..half] + leak_of(track, late)[half..]
  Take(search, track, voice, leak_of(track, late)).follows("{late} late", [])
    and Take(search, track, voice, jumped).follows("a jump to {late}", [found_by(2.2)])
}

// Without its treble, such an echo has less to show that its drums don't fit.
fn later_dull_echo_is_ignored(track: [F32], voice: [F32], late: Size) -> Bool {
  Take(search, track, voice, dulled(leak_of(track, late), 3400.0)).follows("dull, {late} late", [])
}

// There's no leak, but the microphone is muted and clicks.
fn finds_nothing(seed: Int) -> Bool {
  var rng = random.new(4000 + seed)
  draw = Draw(edit rng, seed + 1, 20, has_drums: rng.chance(0.5))
  rate = draw.settings.sample_rate
  var recorded = song.record(draw.voice, silence(draw.voice.size))
  interrupt(edit rng, edit recorded, 0, rate)
  for _ in 0..10 { recorded[rng.below(recorded.size)] += F32(rng.normal()) }
  Take.of_recording(draw.settings, draw.track, draw.voice, recorded)
    .follows("headphones, {draw.name}", [])
}

fn main() -> u8 {
  (track, voice) = (song.track(size), song.voice(size, intro_bars: 2))
  exit_code(
    headphones(track, voice)
      + voices_are_not_echoes(track)
      + voices_are_not_echoes(song.track(size, has_drums: false))
      + [23_899, 26_000, 30_000, 45_000].map(late => later_echoes_are_ignored(track, voice, late))
      + [30_000, 45_000].map(late => later_dull_echo_is_ignored(track, voice, late))
      + List.filled_by(24, finds_nothing)
  )
}
