// An opening that doesn't leak like the song doesn't keep the introduction from teaching the room.

import random
import /demo/song { beat, sample_rate }
import /tests/helpers/demo_song { given, leak_of, size }
import /tests/helpers/report { exit_code, meets }
import /tests/helpers/sounds { pure_note, scaled, silence, silenced }
import /tests/helpers/takes { Take }

fn leaked(track: [F32]) -> List<F32> { leak_of(track, given.delay) }

fn main() -> u8 {
  (track, voice) = (song.track(size), song.voice(size, intro_bars: 2))
  leak = leaked(track)
  bass = pure_note(55.0, 0.15, 4 * beat, sample_rate)
  tuning = pure_note(440.0, 0.2, 3 * sample_rate, sample_rate) + silence(sample_rate)
  ringing = List.filled_by(3 * sample_rate, i => tuning[i] * F32((-F64(i) / 30_000.0).exp()))
  var rng = random.new(1)
  cough = silenced(List.filled_by(ringing.size, _ => F32(0.1 * rng.normal())), 130_000)

  late = Take(given, track, voice, silenced(leak, sample_rate / 10))
  later = Take(given, track, voice, silenced(leak, 2 * sample_rate))
  too_late = Take(given, track, voice, silenced(leak, 6 * sample_rate))
  small = Take(given, bass + track, silence(bass.size) + voice, silence(bass.size) + leak)
  tuned = Take(given, tuning + track, silence(tuning.size) + voice, leaked(tuning + track))
  short = Take(given, track, silenced(song.voice(size, intro_bars: 0), beat), scaled(leak, 0.1))
  (blare, soft) = (scaled(tuning, 4.0), scaled(track, 0.05))
  blared = Take(given, blare + soft, silence(blare.size) + voice, leaked(blare + soft))
  rung = Take(given, ringing + track, cough + voice, silence(ringing.size) + leak)
  results = [
    meets("a speaker that's 0.1 s late", late.gain(5.0, 15.0), 13.0),
    meets("a speaker that's 2 s late", later.gain(5.0, 15.0), 10.0),
    meets("a speaker that's 6 s late, as a change of room", too_late.gain(26.0, 60.0), 12.0),
    meets("a bass note that doesn't leak", small.gain(5.0, 15.0), 12.0),
    meets("a tuning note", tuned.gain(10.0, 20.0), 13.0),
    meets("a loud note and a soft band", blared.gain(10.0, 20.0), 12.0),
    meets("a cough as a note dies away", rung.gain(10.0, 20.0), 13.0),
    meets("an introduction of one beat", short.gain(5.0, 15.0), 12.0),
  ]

  exit_code(results)
}
