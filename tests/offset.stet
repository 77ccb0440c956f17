// A constant offset in the microphone neither brings the track back nor spoils the voice.

import ./session { Session, meets, scaled, settings, size }
import /demo/song

fn raised(audio: [F32], offset: F64) -> List<F32> { audio.map(sample => sample + F32(offset)) }

fn main() -> u8 {
  track = song.track(size)
  voice = song.voice(size, intro_bars: 2)
  leak = song.leak(track, song.room(1), settings.delay)

  // An offset counts as part of the voice.
  (small, large) = (raised(voice, 0.003), raised(voice, -0.05))
  results = [
    meets("an offset of 0.003", Session(track, small, leak).gain(10, 60), 15.7),
    meets("an offset of -0.05", Session(track, large, leak).gain(10, 60), 15.7),
    meets("a faint leak", Session(track, small, scaled(leak, 0.1)).gain(10, 60), 14.0),
  ]

  if results.has(false) { 1 } else { 0 }
}
