// When the echo jumps, the delay follows it.

import leakremover { Settings }
import random
import /demo/song { sample_rate }
import /tests/helpers/any_search { Draw }
import /tests/helpers/demo_song { followed_to, found_by, jumping, leak_of, retake, search, size }
import /tests/helpers/report { comes_to, exit_code, meets }
import /tests/helpers/sounds { silenced }
import /tests/helpers/takes { Due, Take }

fn is_followed(track: [F32], voice: [F32], late: Size) -> Bool {
  (name, found) = ("a jump to {late}", Take(search, track, voice, jumping(track, late)))
  found.follows(name, [found_by(2.5), followed_to(late)])
    and meets(name, found.gain(35.0, 60.0), 12.0)
}

fn is_followed_there_and_back(settings: Settings, track: [F32], voice: [F32]) -> Bool {
  back = 40 * sample_rate
  found = Take(settings, track, voice, jumping(track, 11_000)[..back] + leak_of(track)[back..])
  echoes = [
    found_by(1.2),
    Due { ..followed_to(11_000), by: 22.3 },
    Due { ..found_by(42.3), after: 40.0 },
  ]
  name = "there and back, from a delay of {settings.delay}"
  found.answers(name, [9006, 11_006, 9006], echoes) and comes_to(name, found.gain(50.0, 60.0), 14.6)
}

// The speaker may wake late. After that the echo jumps, by a little or by a lot.
fn any_jump_is_followed(seed: Int) -> Bool {
  var rng = random.new(seed)
  draw = Draw(edit rng, seed, 12)
  Settings { sample_rate: rate, weights, .. } = draw.settings
  lag = [0, draw.longest, rng.below(draw.longest), rng.below(draw.longest)][rng.below(4)]
  awake = if rng.chance(0.5) { rng.between(lag, 2 * rate) } else { lag }
  jump = rng.between(5 * rate, 7 * rate)
  near = (lag + rng.between(-weights, weights)).clamp(0, draw.longest)
  later = if rng.chance(0.5) { near } else { rng.below(draw.longest) }

  var echoes: List<Due> = [draw.due(lag, awake, 2.0)]
  delay = max(lag - weights / 8, 0)
  if not (delay <= later < delay + weights / 2) { echoes.push(draw.due(later, jump, 5.0)) }
  leak = silenced(draw.leak(lag), awake)[..jump] + draw.leak(later)[jump..]
  draw.follows("from {lag} to {later}", leak, echoes)
}

fn main() -> u8 {
  (track, voice) = (song.track(size), song.voice(size, intro_bars: 2))
  exit_code(
    [11_000, 8000].map(late => is_followed(track, voice, late))
      + [search, retake].map(settings => is_followed_there_and_back(settings, track, voice))
      + List.filled_by(48, any_jump_is_followed)
  )
}
