// If the leak changes a little, or an instrument joins later, it's learned again.

import random
import /demo/song { bar, beat }
import /tests/helpers/any_session { any_level }
import /tests/helpers/demo_song { given, jumping, leak_of, size, with_and_without_search }
import /tests/helpers/report { exit_code, meets }
import /tests/helpers/sounds { scaled, silence, silenced }
import /tests/helpers/takes { Take }

// The seconds that a gain is measured from, and the least that it may be.
data Goal { from: F64, least: F64 }

fn is_learned(name: Str, track: [F32], voice: [F32], leak: [F32], goal: Goal) -> List<Bool> {
  with_and_without_search.map(((way, settings)) => {
    gain = Take(settings, track, voice, leak).gain(goal.from, 60.0)
    meets("{name}, with {way}", gain, goal.least)
  })
}

fn learns_a_move(track: [F32], voice: [F32], seed: Int, late: Size) -> List<Bool> {
  leak = jumping(track, late, room: seed)
  is_learned("a move to {late} in room {seed}", track, voice, leak, Goal {
    from: 40.0,
    least: 13.0,
  })
}

// The bass plays four bars alone, and the whole band two more, before the singer comes in.
fn learns_the_band(band: [F32], sung: [F32], seed: Int) -> List<Bool> {
  (track, voice) = (song.bass(4 * bar) + band[4 * bar..], silenced(sung, 6 * bar))
  leak = leak_of(track, room: seed)
  is_learned("bass alone in room {seed}", track, voice, leak, Goal { from: 30.0, least: 14.0 })
}

// Leaves out the first samples, so that the remover's frames don't always fall on the beat.
fn joined_late(skipped: Size, track: [F32], voice: [F32], leak: [F32]) -> Take {
  rest = silence(skipped)
  Take(given, track[skipped..] + rest, voice[skipped..] + rest, leak[skipped..] + rest)
}

type SmallChange = moving | louder | new_reflection | band_joins | drums_join

// Whatever changes a little, by the 20th second, the last 20 have to gain nearly as much as if it
// had been that way from the start.
fn small_change_is_learned(seed: Int, band: [F32], voice: [F32]) -> Bool {
  var rng = random.new(2000 + seed)
  change = SmallChange.all[seed % SmallChange.all.size]
  (room, factor) = (song.room(rng.below(1000)), any_level(edit rng, 0.3, 2.0))
  at = rng.between(2, 8) * bar
  track = match change {
    :band_joins => song.bass(at) + band[at..]
    :drums_join => song.track(at, has_drums: false) + band[at..]
    :moving | :louder | :new_reflection => copy band
  }

  late = given.delay + rng.below(40)
  leak = song.leak(track, room, late)
  before = match change {
    :moving => song.leak(track, room, late + rng.between(3, 20) * (2 * rng.below(2) - 1))
    :louder => scaled(leak, any_level(edit rng, 0.5, 0.8))
    :new_reflection => {
      reflection = song.Echo {
        lag: rng.between(120, 600),
        gain: F32(any_level(edit rng, 0.1, 0.3)),
      }

      song.leak(track, room + [reflection], late)
    }
    :band_joins | :drums_join => copy leak
  }

  sung = scaled(silenced(voice, rng.between(2, 6) * bar), any_level(edit rng, 0.1, 4.0))
  skipped = rng.below(beat)
  changed = joined_late(skipped, track, sung, scaled(before[..at] + leak[at..], factor))
  steady = joined_late(skipped, band, sung, scaled(song.leak(band, room, late), factor))
  meets(
    "small change {seed}, {change.name}",
    changed.gain(40.0, 60.0),
    steady.gain(40.0, 60.0) - 4.0,
  )
}

fn main() -> u8 {
  (track, voice) = (song.track(size), song.voice(size, intro_bars: 2))
  moves = [(1, 9010), (1, 8990), (2, 9012), (3, 9014)]
  exit_code(
    moves.flat_map(((seed, late)) => learns_a_move(track, voice, seed, late))
      + [1, 2, 3].flat_map(seed => learns_the_band(track, voice, seed))
      + List.filled_by(60, seed => small_change_is_learned(seed, track, voice))
  )
}
