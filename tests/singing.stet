// Measures how much of the leak goes, and how well the voice survives, in several kinds of session.

import leakremover { Remover, Settings }
import /demo/song { sample_rate }
import /tests/helpers/sounds { scaled }

const size = 60 * sample_rate
const delay = 960

// Returns whether the last 20 seconds improved by `least` decibels.
fn improves(name: Str, track: [F32], voice: [F32], leak: [F32], least: F64 = 14.0) -> Bool {
  recorded = song.record(voice, leak)
  var remover = Remover.new(Settings { sample_rate, delay }), audio = copy recorded
  remover.clean(edit audio, track)

  start = size - 20 * sample_rate
  decibels = song.improvement(voice[start..], recorded[start..], audio[start..])
  Console.print("{name}: {decibels.to_fixed(1)} dB, and at least {least} is needed")
  decibels >= least
}

fn main() -> u8 {
  track = song.track(size)
  voice = song.voice(size, intro_bars: 2)
  leak = song.leak(track, song.room(1), delay)
  moved_at = 10 * sample_rate
  moved = song.leak(track, song.room(2), delay)[..moved_at] + leak[moved_at..]

  // The band all but stops for 15 seconds, and comes back in the middle of a phrase.
  var hushed = copy track
  for edit sample in hushed[25 * sample_rate..40 * sample_rate] { sample *= 1e-3 }

  results = [
    // This is hardly better than with singing, since a drum that isn't learned yet looks like a
    // voice.
    improves("no singing", track, scaled(voice, 0.0), leak, least: 17.0),
    improves("soft singing", track, scaled(voice, 0.1), leak),
    improves("singing", track, voice, leak),
    improves("singing four times as loud", track, scaled(voice, 4.0), leak),
    improves("a faint leak", track, voice, scaled(leak, 0.1)),
    improves("a loud leak", track, voice, scaled(leak, 4.0)),
    // Here the microphone's own hiss is close to what's left of the leak.
    improves("a quiet track", scaled(track, 0.05), voice, scaled(leak, 0.05), least: 12.0),
    improves("no introduction", track, song.voice(size, intro_bars: 0), leak),
    improves("a microphone that was moved", track, voice, moved),
    improves("an unaccompanied verse", hushed, voice, song.leak(hushed, song.room(1), delay)),
  ]

  if results.has(false) { 1 } else { 0 }
}
