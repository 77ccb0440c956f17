// The delay stays through pauses, muting, headphones and a steady tone.

import random
import /demo/song { Echo, bar, sample_rate }
import /tests/helpers/any_search { Draw, interrupt }
import /tests/helpers/demo_song { found_by, leak_of, search, size }
import /tests/helpers/report { exit_code, meets }
import /tests/helpers/sounds { pure_note }
import /tests/helpers/takes { Due, Take }

fn is_kept(band: [F32], voice: [F32]) -> List<Bool> {
  var track = copy band
  track[30 * sample_rate..35 * sample_rate].fill(0.0)
  var recorded = song.record(voice, leak_of(track))
  recorded[20 * sample_rate..25 * sample_rate].fill(0.0)
  found = Take.of_recording(search, track, voice, recorded)
  [
    found.follows("muting and a pause", [found_by(2.5)]),
    found.is_untouched(30.6, 35.0),
    meets("after muting", found.gain(25.0, 30.0), 14.0),
    meets("after the pause", found.gain(36.0, 60.0), 14.0),
  ]
}

fn a_steady_tone_moves_nothing(band: [F32], voice: [F32], hertz: F64) -> Bool {
  track = band[..4 * bar] + pure_note(hertz, 0.2, size - 4 * bar, sample_rate)
  Take(search, track, voice, leak_of(track))
    .follows("a tone of {hertz} Hz after the band", [found_by(2.2)])
}

// The track pauses, the microphone is muted, and headphones are plugged in. There may be a second
// speaker that's about as strong as the first.
fn any_delay_is_kept(seed: Int) -> Bool {
  var rng = random.new(2000 + seed), draw = Draw(edit rng, seed + 1, 24)
  rate = draw.settings.sample_rate
  interrupt(edit rng, edit draw.track, 4 * rate, 3 * rate)
  (lag, other) = (rng.below(draw.longest), rng.below(draw.longest))
  if rng.chance(0.5) {
    factor = F32(0.9 + 0.2 * rng.float())
    draw.room += draw.room.map(echo => Echo { lag: echo.lag + other, gain: factor * echo.gain })
    for edit echo in draw.room[..draw.room.size / 2] { echo.lag += lag }
  } else {
    for edit echo in draw.room { echo.lag += lag }
  }

  var leak = draw.leak(0)
  leak[rng.between(16 * rate, leak.size)..].fill(0.0)
  var recorded = song.record(draw.voice, leak)
  interrupt(edit rng, edit recorded, 4 * rate, 3 * rate)
  found = Take.of_recording(draw.settings, draw.track, draw.voice, recorded)
  is_other = found.changes.first()?.delay == max(other - draw.settings.weights / 8, 0)
  due = Due { lag: if is_other { other } else { lag }, after: 0.0, by: 3.0 }
  found.follows("interrupted, {draw.name}", [due])
}

fn main() -> u8 {
  (track, voice) = (song.track(size), song.voice(size, intro_bars: 2))
  exit_code(
    is_kept(track, voice)
      + [110.0, 440.0, 1000.0].map(hertz => a_steady_tone_moves_nothing(track, voice, hertz))
      + List.filled_by(24, any_delay_is_kept)
  )
}
