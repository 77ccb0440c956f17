// A search finds the delay soon after the leak is heard, and the leak is then removed.

import leakremover { Settings }
import random
import /demo/song { sample_rate }
import /tests/helpers/any_search { Draw }
import /tests/helpers/demo_song { found_by, leak_of, search, size }
import /tests/helpers/report { exit_code, meets }
import /tests/helpers/sounds { pure_note, raised, scaled, silence, silenced }
import /tests/helpers/takes { Take }

fn any_lateness(track: [F32], voice: [F32], late: Size) -> List<Bool> {
  leak = leak_of(track, late)
  (name, found) = ("{late} late", Take(search, track, voice, leak))
  answer = found.changes.first()?.delay else return [false]
  alone = Take(Settings { sample_rate, delay: answer }, track, voice, leak)
  [
    found.follows(name, [found_by(2.5, late)]),
    meets("{name}, from 5 to 15 s", found.gain(5.0, 15.0), 13.0),
    meets("{name}, from 10 s", found.gain(10.0, 60.0), 15.5),
    meets("{name}, given that answer", alone.gain(10.0, 60.0), 15.5),
  ]
}

fn is_found(name: Str, found: Take, by: F64 = 2.5) -> Bool {
  found.follows(name, [found_by(by)]) and meets(name, found.gain(20.0, 60.0), 14.0)
}

fn hard_songs(track: [F32], voice: [F32]) -> List<Bool> {
  (leak, chords) = (leak_of(track), song.track(size, has_drums: false))
  inverted = Take(search, track, raised(voice, 0.05), scaled(leak, -1.0))
  [
    is_found("a faint leak", Take(search, track, voice, scaled(leak, 0.1))),
    is_found("an inverted leak and an offset", inverted),
    is_found("no introduction", Take(search, track, song.voice(size, intro_bars: 0), leak)),
    is_found("no drums", Take(search, chords, voice, leak_of(chords)), by: 10.0),
  ]
}

fn is_found_after_an_opening(name: Str, found: Take, by: F64) -> Bool {
  found.follows(name, [found_by(by)]) and meets(name, found.gain(10.0, 20.0), 13.0)
}

fn openings(track: [F32], voice: [F32]) -> List<Bool> {
  late = Take(search, track, voice, silenced(leak_of(track), sample_rate))
  tuning = pure_note(440.0, 0.2, 3 * sample_rate, sample_rate) + silence(sample_rate) + track
  waiting = silence(4 * sample_rate) + voice
  tuned = Take(search, tuning[..size], waiting[..size], leak_of(tuning[..size]))
  [
    is_found_after_an_opening("a late speaker", late, by: 3.5),
    is_found_after_an_opening("a tuning note", tuned, by: 6.5),
  ]
}

fn is_found_without_drums(seed: Int) -> Bool {
  var rng = random.new(1000 + seed)
  draw = Draw(edit rng, seed + 1, 20, has_drums: false)
  lag = rng.below(draw.longest)
  draw.follows("no drums, at {lag}", draw.leak(lag), [draw.due(lag, lag, 10.0)])
}

fn main() -> u8 {
  (track, voice) = (song.track(size), song.voice(size, intro_bars: 2))
  exit_code(
    [0, 9000, 23_000].flat_map(late => any_lateness(track, voice, late))
      + hard_songs(track, voice)
      + openings(track, voice)
      + List.filled_by(16, is_found_without_drums)
  )
}
