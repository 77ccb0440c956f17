// A search finds the delay soon after the leak is heard, and the leak is then removed.

import leakremover { Settings }
import random
import /demo/song { sample_rate }
import /tests/helpers/any_search { Draw }
import /tests/helpers/demo_song { found_by, leak_of, retake, search, size }
import /tests/helpers/report { comes_to, exit_code, meets }
import /tests/helpers/sounds { pure_note, raised, scaled, silence, silenced }
import /tests/helpers/takes { Due, Take }

fn any_lateness(track: [F32], voice: [F32], late: Size) -> List<Bool> {
  leak = leak_of(track, late)
  (name, found) = ("{late} late", Take(search, track, voice, leak))
  answer = found.changes.first()?.delay else return [false]
  alone = Take(Settings { sample_rate, delay: answer }, track, voice, leak)
  [
    found.follows(name, [found_by(2.5, late)]),
    meets("{name}, from 5 to 15 s", found.gain(5.0, 15.0), 13.0),
    meets("{name}, from 10 s", found.gain(10.0, 60.0), 15.5),
    meets("{name}, given that answer", alone.gain(10.0, 60.0), 15.5),
  ]
}

fn is_found(name: Str, found: Take, by: F64 = 2.5) -> Bool {
  found.follows(name, [found_by(by)]) and meets(name, found.gain(20.0, 60.0), 14.0)
}

fn hard_songs(track: [F32], voice: [F32]) -> List<Bool> {
  (leak, chords) = (leak_of(track), song.track(size, has_drums: false))
  inverted = Take(search, track, raised(voice, 0.05), scaled(leak, -1.0))
  [
    is_found("a faint leak", Take(search, track, voice, scaled(leak, 0.1))),
    is_found("an inverted leak and an offset", inverted),
    is_found("no introduction", Take(search, track, song.voice(size, intro_bars: 0), leak)),
    is_found("no drums", Take(search, chords, voice, leak_of(chords)), by: 10.0),
  ]
}

fn is_found_after_an_opening(name: Str, found: Take, by: F64) -> Bool {
  found.follows(name, [found_by(by)]) and meets(name, found.gain(10.0, 20.0), 13.0)
}

fn openings(track: [F32], voice: [F32]) -> List<Bool> {
  late = Take(search, track, voice, silenced(leak_of(track), sample_rate))
  tuning = pure_note(440.0, 0.2, 3 * sample_rate, sample_rate) + silence(sample_rate) + track
  waiting = silence(4 * sample_rate) + voice
  tuned = Take(search, tuning[..size], waiting[..size], leak_of(tuning[..size]))
  [
    is_found_after_an_opening("a late speaker", late, by: 3.5),
    is_found_after_an_opening("a tuning note", tuned, by: 6.5),
  ]
}

// The second that a gain is measured from, and what it comes to with a search and in a retake.
data Gains { first: F64, searched: F64, retaken: F64 }

// Whether a search and a retake both find the usual leak between the seconds `after` and `by`.
fn both_find(name: Str, searched: Take, after: F64, by: F64, gains: Gains) -> List<Bool> {
  retaken = Take.of_recording(retake, searched.track, searched.voice, searched.recorded)
  due = Due { ..found_by(by), after }
  [
    searched.answers("{name}, with a search", [9006], [due]),
    comes_to("{name}, with a search", searched.gain(gains.first, 60.0), gains.searched),
    retaken.answers("{name}, in a retake", [9006], [due]),
    comes_to("{name}, in a retake", retaken.gain(gains.first, 60.0), gains.retaken),
  ]
}

fn headphones_are_unplugged(track: [F32], voice: [F32]) -> List<Bool> {
  searched = Take(search, track, voice, silenced(leak_of(track), 20 * sample_rate))
  gains = Gains { first: 40.0, searched: 16.4, retaken: 14.8 }
  both_find("headphones for 20 s", searched, after: 20.0, by: 21.1, gains: gains)
}

fn a_muted_start(track: [F32], voice: [F32]) -> List<Bool> {
  recorded = silenced(song.record(voice, leak_of(track)), 3 * sample_rate)
  searched = Take.of_recording(search, track, voice, recorded)
  gains = Gains { first: 10.0, searched: 16.0, retaken: 15.7 }
  both_find("muted for 3 s", searched, after: 3.0, by: 4.2, gains: gains)
}

// Nothing is found from the fainter of these, which is under -63 dB.
fn quiet_tracks(track: [F32], voice: [F32]) -> List<Bool> {
  leak = leak_of(track)
  searched = Take(search, scaled(track, 0.02), voice, scaled(leak, 0.02))
  gains = Gains { first: 10.0, searched: 13.5, retaken: 13.6 }
  both_find("a quiet track", searched, after: 0.0, by: 1.2, gains: gains)
    + [search, retake].map(settings => {
      Take(settings, scaled(track, 0.002), voice, scaled(leak, 0.002)).follows("a faint track", [])
    })
}

fn is_found_without_drums(seed: Int) -> Bool {
  var rng = random.new(1000 + seed)
  draw = Draw(edit rng, seed + 1, 20, has_drums: false)
  lag = rng.below(draw.longest)
  draw.follows("no drums, at {lag}", draw.leak(lag), [draw.due(lag, lag, 10.0)])
}

fn main() -> u8 {
  (track, voice) = (song.track(size), song.voice(size, intro_bars: 2))
  exit_code(
    [0, 9000, 23_000].flat_map(late => any_lateness(track, voice, late))
      + hard_songs(track, voice)
      + openings(track, voice)
      + headphones_are_unplugged(track, voice)
      + a_muted_start(track, voice)
      + quiet_tracks(track, voice)
      + List.filled_by(16, is_found_without_drums)
  )
}
