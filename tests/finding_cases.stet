// The owner's cases for finding and following the delay, on a minute of the demo's song.

import leakremover { Settings }
import /demo/song { sample_rate }
import /tests/helpers/demo_song { followed_to, found_by, jumping, leak_of, search, size }
import /tests/helpers/report { exit_code, meets }
import /tests/helpers/sounds { pure_note, raised, scaled, silence, silenced }
import /tests/helpers/takes { Take }

fn any_lateness(track: [F32], voice: [F32], late: Size) -> List<Bool> {
  leak = leak_of(track, late)
  (name, found) = ("{late} late", Take(search, track, voice, leak))
  answer = found.changes.first()?.delay else return [false]
  alone = Take(Settings { sample_rate, delay: answer }, track, voice, leak)
  [
    found.follows(name, [found_by(2.5, late)]),
    meets("{name}, from 5 to 15 s", found.gain(5.0, 15.0), 13.0),
    meets("{name}, from 10 s", found.gain(10.0, 60.0), 15.5),
    meets("{name}, given that answer", alone.gain(10.0, 60.0), 15.5),
  ]
}

// Whether the delay is found by a time, and the gain from `span.0` to `span.1` is at least
// `span.2`.
fn is_found(
  name: Str,
  track: [F32],
  voice: [F32],
  leak: [F32],
  by: F64,
  span: (F64, F64, F64) = (20.0, 60.0, 14.0),
) -> Bool {
  found = Take(search, track, voice, leak)
  found.follows(name, [found_by(by)]) and meets(name, found.gain(span.0, span.1), span.2)
}

fn is_followed(track: [F32], voice: [F32], late: Size) -> Bool {
  (name, found) = ("a jump to {late}", Take(search, track, voice, jumping(track, late)))
  found.follows(name, [found_by(2.5), followed_to(late)])
    and meets(name, found.gain(35.0, 60.0), 12.0)
}

fn is_kept(band: [F32], voice: [F32]) -> List<Bool> {
  var track = copy band
  track[30 * sample_rate..35 * sample_rate].fill(0.0)
  var recorded = song.record(voice, leak_of(track))
  recorded[20 * sample_rate..25 * sample_rate].fill(0.0)
  found = Take.of_recording(search, track, voice, recorded)
  [
    found.follows("muting and a pause", [found_by(2.5)]),
    found.is_untouched(30.6, 35.0),
    meets("after muting", found.gain(25.0, 30.0), 14.0),
    meets("after the pause", found.gain(36.0, 60.0), 14.0),
  ]
}

fn main() -> u8 {
  (track, chords) = (song.track(size), song.track(size, has_drums: false))
  (voice, eager) = (song.voice(size, intro_bars: 2), song.voice(size, intro_bars: 0))
  leak = leak_of(track)
  tuned = pure_note(440.0, 0.2, 3 * sample_rate, sample_rate) + silence(sample_rate) + track
  waiting = silence(4 * sample_rate) + voice

  results = [0, 9000, 23_000].flat_map(late => any_lateness(track, voice, late))
    + is_kept(track, voice)
    + [
      is_found("a faint leak", track, voice, scaled(leak, 0.1), 2.5),
      is_found(
        "an inverted leak and an offset",
        track,
        raised(voice, 0.05),
        scaled(leak, -1.0),
        2.5,
      ),
      is_found("no introduction", track, eager, leak, 2.5),
      Take(search, track, voice, silence(size)).follows("headphones", []),
      Take(search, track, eager, silence(size)).follows("and no introduction", []),
      is_found(
        "a late speaker",
        track,
        voice,
        silenced(leak, sample_rate),
        3.5,
        (10.0, 20.0, 13.0),
      ),
      is_found(
        "a tuning note",
        tuned[..size],
        waiting[..size],
        leak_of(tuned[..size]),
        6.5,
        (10.0, 20.0, 13.0),
      ),
      is_found("no drums", chords, voice, leak_of(chords), 10.0),
      is_followed(track, voice, 11_000),
      is_followed(track, voice, 8000),
    ]

  exit_code(results)
}
