// The owner's cases for finding and following a leak with little treble, on a minute of the demo's
// song.

import /demo/song
import /tests/helpers/demo_song { followed_to, found_by, jumping, leak_of, retake, search, size }
import /tests/helpers/report { exit_code, meets }
import /tests/helpers/sounds { dulled, noisy, silence }
import /tests/helpers/takes { Take }

table Cut           | hertz: F64 | is_of_all: Bool {
  leak_at_3400      | 3400.0     | false
  leak_at_4000      | 4000.0     | false
  recording_at_3400 | 3400.0     | true
}

fn Cut.recording(self, voice: [F32], leak: [F32]) -> List<F32> {
  if @is_of_all {
    dulled(song.record(voice, leak), @hertz)
  } else {
    song.record(voice, dulled(leak, @hertz))
  }
}

fn is_found_and_followed(cut: Cut, track: [F32], sung: [F32]) -> List<Bool> {
  voice = if cut.is_of_all { dulled(sung, cut.hertz) } else { copy sung }
  recorded = cut.recording(sung, leak_of(track))
  searched = Take.of_recording(search, track, voice, recorded)
  retaken = Take.of_recording(retake, track, voice, recorded)
  jumped = Take.of_recording(search, track, voice, cut.recording(sung, jumping(track, 11_000)))
  [
    searched.follows("a search, {cut.name}", [found_by(2.5)]),
    meets("a search", searched.gain(10.0, 60.0), 18.0),
    retaken.keeps("a retake, {cut.name}", by: 2.5),
    meets("a retake", retaken.gain(10.0, 60.0), 18.0),
    jumped.follows("a jump, {cut.name}", [found_by(2.5), followed_to(11_000)]),
    meets("after the jump", jumped.gain(35.0, 60.0), 15.0),
  ]
}

fn main() -> u8 {
  (track, voice) = (song.track(size), song.voice(size, intro_bars: 2))
  eager = noisy(song.voice(size, intro_bars: 0), 0.003)
  no_leak = Cut.recording_at_3400.recording(eager, silence(size))
  results = Cut.all.flat_map(cut => is_found_and_followed(cut, track, voice))
    + [search, retake].map(
      settings => Take.of_recording(settings, track, eager, no_leak).follows("no leak", [])
    )

  exit_code(results)
}
