// The owner's cases for what's learned and kept, on a minute of the demo's song. Each is cleaned
// with a delay alone and with a search.

import leakremover { Settings }
import /demo/song { bar, sample_rate }
import /tests/helpers/demo_song { filled, jumping, leak_of, search, size }
import /tests/helpers/report { exit_code, meets }
import /tests/helpers/sounds { noisy, scaled, silenced }
import /tests/helpers/takes { Take }

const ways = [("a delay alone", Settings { sample_rate, delay: 9006 }), ("a search", search)]

// The noise counts as part of the voice, and is 35 dB under it.
fn lasts_through_noise(name: Str, track: [F32], sung: [F32]) -> List<Bool> {
  voice = noisy(sung, 0.003)
  leak = scaled(leak_of(track), 0.1)
  ways.map(((way, settings)) => {
    meets("{name}, with {way}", Take(settings, track, voice, leak).worst_gain(), 10.0)
  })
}

// The seconds that a gain is measured from, and the least that it may be.
data Goal { from: F64, least: F64 }

fn is_learned(name: Str, track: [F32], voice: [F32], leak: [F32], goal: Goal) -> List<Bool> {
  ways.map(((way, settings)) => {
    gain = Take(settings, track, voice, leak).gain(goal.from, 60.0)
    meets("{name}, with {way}", gain, goal.least)
  })
}

fn learns_a_move(track: [F32], voice: [F32], seed: Int, late: Size) -> List<Bool> {
  leak = jumping(track, late, room: seed)
  is_learned("a move to {late} in room {seed}", track, voice, leak, Goal {
    from: 40.0,
    least: 13.0,
  })
}

// The bass plays four bars alone, and the whole band two more, before the singer comes in.
fn learns_the_band(band: [F32], sung: [F32], seed: Int) -> List<Bool> {
  (track, voice) = (song.bass(4 * bar) + band[4 * bar..], silenced(sung, 6 * bar))
  leak = leak_of(track, room: seed)
  is_learned("bass alone in room {seed}", track, voice, leak, Goal { from: 30.0, least: 14.0 })
}

fn main() -> u8 {
  (track, voice) = (song.track(size), song.voice(size, intro_bars: 2))
  moves = [(1, 9010), (1, 8990), (2, 9012), (3, 9014)]
  results = lasts_through_noise("noise and no breaths", track, filled(voice, []))
    + lasts_through_noise("noise and breaths", track, voice)
    + moves.flat_map(((seed, late)) => learns_a_move(track, voice, seed, late))
    + [1, 2, 3].flat_map(seed => learns_the_band(track, voice, seed))

  exit_code(results)
}
