// Measures how much of the leak goes, and how well the voice survives, in several kinds of session.

import leakremover { Settings }
import /demo/song { sample_rate }
import /tests/helpers/demo_song { leak_of, size }
import /tests/helpers/report { exit_code, meets }
import /tests/helpers/sounds { scaled }
import /tests/helpers/takes { Take }

const delay = 960

// Returns whether the last 20 seconds improved by `least` decibels.
fn improves(name: Str, track: [F32], voice: [F32], leak: [F32], least: F64 = 14.0) -> Bool {
  meets(name, Take(Settings { sample_rate, delay }, track, voice, leak).gain(40.0, 60.0), least)
}

fn main() -> u8 {
  track = song.track(size)
  voice = song.voice(size, intro_bars: 2)
  leak = leak_of(track, delay)
  moved_at = 10 * sample_rate
  moved = leak_of(track, delay, room: 2)[..moved_at] + leak[moved_at..]

  // The band all but stops for 15 seconds, and comes back in the middle of a phrase.
  var hushed = copy track
  for edit sample in hushed[25 * sample_rate..40 * sample_rate] { sample *= 1e-3 }

  results = [
    // This is hardly better than with singing, since a drum that isn't learned yet looks like a
    // voice.
    improves("no singing", track, scaled(voice, 0.0), leak, least: 17.0),
    improves("soft singing", track, scaled(voice, 0.1), leak),
    improves("singing", track, voice, leak),
    improves("singing four times as loud", track, scaled(voice, 4.0), leak),
    improves("a faint leak", track, voice, scaled(leak, 0.1)),
    improves("a loud leak", track, voice, scaled(leak, 4.0)),
    // Here the microphone's own hiss is close to what's left of the leak.
    improves("a quiet track", scaled(track, 0.05), voice, scaled(leak, 0.05), least: 12.0),
    improves("no introduction", track, song.voice(size, intro_bars: 0), leak),
    improves("a microphone that was moved", track, voice, moved),
    improves("an unaccompanied verse", hushed, voice, leak_of(hushed, delay)),
  ]

  exit_code(results)
}
