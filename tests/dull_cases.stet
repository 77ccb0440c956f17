// The owner's cases for finding and following a leak with little treble, on a minute of the demo's
// song.

import leakremover { Settings }
import /demo/song { sample_rate }
import /tests/helpers/searched { Due, Take }
import /tests/helpers/session { meets, size }
import /tests/helpers/sounds { dulled, noisy, silence }

const search = Settings { sample_rate, longest_delay: 24_000 }
const retake = Settings { ..search, delay: 9006 }

// The room's strongest echo is at 102, and the song is played 9,000 late.
const found = Due { lag: 9102, after: 0.0, by: 2.5 }

table Cut           | hertz: F64 | is_of_all: Bool {
  leak_at_3400      | 3400.0     | false
  leak_at_4000      | 4000.0     | false
  recording_at_3400 | 3400.0     | true
}

fn Cut.recording(self, voice: [F32], leak: [F32]) -> List<F32> {
  if @is_of_all {
    dulled(song.record(voice, leak), @hertz)
  } else {
    song.record(voice, dulled(leak, @hertz))
  }
}

fn is_found_and_followed(cut: Cut, track: [F32], sung: [F32]) -> List<Bool> {
  voice = if cut.is_of_all { dulled(sung, cut.hertz) } else { copy sung }
  (leak, at) = (song.leak(track, song.room(1), 9000), 20 * sample_rate)
  jumping = leak[..at] + song.leak(track, song.room(1), 11_000)[at..]
  recorded = cut.recording(sung, leak)
  (searched, retaken) = (Take(search, recorded, track), Take(retake, recorded, track))
  jumped = Take(search, cut.recording(sung, jumping), track)
  [
    searched.follows("a search, {cut.name}", [found]),
    meets("a search", searched.gain(voice, 10.0, 60.0), 18.0),
    retaken.keeps("a retake, {cut.name}", track, by: 2.5),
    meets("a retake", retaken.gain(voice, 10.0, 60.0), 18.0),
    jumped.follows("a jump, {cut.name}", [found, Due { lag: 11_102, after: 20.0, by: 25.0 }]),
    meets("after the jump", jumped.gain(voice, 35.0, 60.0), 15.0),
  ]
}

fn main() -> u8 {
  (track, voice) = (song.track(size), song.voice(size, intro_bars: 2))
  eager = noisy(song.voice(size, intro_bars: 0), 0.003)
  no_leak = Cut.recording_at_3400.recording(eager, silence(size))
  results = Cut.all.flat_map(cut => is_found_and_followed(cut, track, voice))
    + [search, retake].map(settings => Take(settings, no_leak, track).follows("no leak", []))

  if results.has(false) { 1 } else { 0 }
}
