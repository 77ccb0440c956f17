// When the echo jumps, the delay follows it.

import leakremover { Settings }
import random
import /demo/song
import /tests/helpers/any_search { Draw }
import /tests/helpers/demo_song { followed_to, found_by, jumping, search, size }
import /tests/helpers/report { exit_code, meets }
import /tests/helpers/sounds { silenced }
import /tests/helpers/takes { Due, Take }

fn is_followed(track: [F32], voice: [F32], late: Size) -> Bool {
  (name, found) = ("a jump to {late}", Take(search, track, voice, jumping(track, late)))
  found.follows(name, [found_by(2.5), followed_to(late)])
    and meets(name, found.gain(35.0, 60.0), 12.0)
}

// The speaker may wake late. After that the echo jumps, by a little or by a lot.
fn any_jump_is_followed(seed: Int) -> Bool {
  var rng = random.new(seed)
  draw = Draw(edit rng, seed, 12)
  Settings { sample_rate: rate, weights, .. } = draw.settings
  lag = [0, draw.longest, rng.below(draw.longest), rng.below(draw.longest)][rng.below(4)]
  awake = if rng.chance(0.5) { rng.between(lag, 2 * rate) } else { lag }
  jump = rng.between(5 * rate, 7 * rate)
  near = (lag + rng.between(-weights, weights)).clamp(0, draw.longest)
  later = if rng.chance(0.5) { near } else { rng.below(draw.longest) }

  var echoes: List<Due> = [draw.due(lag, awake, 2.0)]
  delay = max(lag - weights / 8, 0)
  if not (delay <= later < delay + weights / 2) { echoes.push(draw.due(later, jump, 5.0)) }
  leak = silenced(draw.leak(lag), awake)[..jump] + draw.leak(later)[jump..]
  draw.follows("from {lag} to {later}", leak, echoes)
}

fn main() -> u8 {
  (track, voice) = (song.track(size), song.voice(size, intro_bars: 2))
  exit_code(
    [11_000, 8000].map(late => is_followed(track, voice, late))
      + List.filled_by(48, any_jump_is_followed)
  )
}
