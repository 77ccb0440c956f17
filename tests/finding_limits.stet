// The demo's song with a search: what mustn't pass for an echo, and the rules that held before.

import math { tau }
import /demo/song { bar, beat, sample_rate }
import /tests/helpers/demo_song { found_by, leak_of, mellow, ringing, search, size }
import /tests/helpers/report { exit_code }
import /tests/helpers/sounds { dulled, pure_note, silence }
import /tests/helpers/takes { Take }

// A voice that's exactly in tune and in step with the lowest note of each chord, 9,000 samples
// late.
fn in_step(harmonics: Int) -> List<F32> {
  notes = song.chords.map(chord => List.filled_by(beat, i => {
    var sum = 0.0
    for h in 1..=harmonics {
      sum += (tau * song.hertz(chord[0]) * F64(h * i) / F64(sample_rate)).sin() / F64(h)
    }

    F32(0.1 * sum * min(1.0, F64(min(i, beat - i)) / 500.0))
  }))

  silence(9000) + List.filled_by(size - 9000, i => notes[i / bar % notes.size][i % beat])
}

fn voices_are_not_echoes(track: [F32]) -> List<Bool> {
  sung = song.voice(size, intro_bars: 0)
  voices = [
    ("a ballad", mellow(1)),
    ("a voice that rings on", ringing(sung)),
    ("a pure note in step", in_step(1)),
    ("a rich note in step", in_step(8)),
  ]

  voices.map(((name, voice)) => Take(search, track, voice, silence(size)).follows(name, []))
}

// The chords repeat after a beat of 28,800 samples, so the later ones also fit a lag that's in
// range.
fn later_echoes_are_ignored(track: [F32], voice: [F32], late: Size) -> Bool {
  half = size / 2
  jumped = leak_of(track)[..half] + leak_of(track, late)[half..]
  Take(search, track, voice, leak_of(track, late)).follows("{late} late", [])
    and Take(search, track, voice, jumped).follows("a jump to {late}", [found_by(2.2)])
}

// Without its treble, such an echo has less to show that its drums don't fit.
fn later_dull_echo_is_ignored(track: [F32], voice: [F32], late: Size) -> Bool {
  Take(search, track, voice, dulled(leak_of(track, late), 3400.0)).follows("dull, {late} late", [])
}

fn a_steady_tone_moves_nothing(band: [F32], voice: [F32], hertz: F64) -> Bool {
  track = band[..4 * bar] + pure_note(hertz, 0.2, size - 4 * bar, sample_rate)
  Take(search, track, voice, leak_of(track))
    .follows("a tone of {hertz} Hz after the band", [found_by(2.2)])
}

fn main() -> u8 {
  (track, chords) = (song.track(size), song.track(size, has_drums: false))
  voice = song.voice(size, intro_bars: 2)
  results = voices_are_not_echoes(track)
    + voices_are_not_echoes(chords)
    + [23_899, 26_000, 30_000, 45_000].map(late => later_echoes_are_ignored(track, voice, late))
    + [30_000, 45_000].map(late => later_dull_echo_is_ignored(track, voice, late))
    + [110.0, 440.0, 1000.0].map(hertz => a_steady_tone_moves_nothing(track, voice, hertz))

  exit_code(results)
}
