// Draws songs, singers, rooms and settings, and checks which delays a search sets, and when.

import leakremover { SampleRate, Settings, WeightCount }
import random
import ./any_song { Song }
import ./searched { Due, Take }
import ./session { silenced }
import /demo/song { Echo }

// Frames last longest at 25 kHz, and shortest at 48 kHz.
const rates: List<SampleRate> = [8000, 11_025, 16_000, 22_050, 25_000, 44_100, 48_000, 96_000]

data Draw {
  name: Text,
  settings: Settings,
  longest: Size,
  track: List<F32>,
  voice: List<F32>,
  // Its strongest echo comes first, at a lag of 0.
  room: List<Echo>,
}

fn Draw.new(edit rng: random.Rng, seed: Int, length: Size, has_drums: Bool = true) -> Draw {
  rate = if seed == 0 { 192_000 } else { rates[seed % rates.size] }
  drawn = Song { ..Song(edit rng, rate), has_drums, length: length + 8 }
  longest = if rng.chance(0.3) { rate } else { rng.between(rate / 5, rate) }
  weights = if rng.chance(0.5) { (rate * 16 / 1000).round_up(64) } else { 64 * rng.between(1, 16) }

  // Half of the singers come in with the band, and some microphones have an offset.
  skipped = if rng.chance(0.5) { 8 * drawn.beat } else { 0 }
  offset = F32(if rng.chance(0.3) { 0.1 * rng.float() - 0.05 } else { 0.0 })
  Draw {
    name: "song {seed} at {rate} Hz",
    settings: Settings { sample_rate: rate, longest_delay: longest, weights: WeightCount(weights) },
    longest,
    track: drawn.track(edit rng)[skipped..skipped + length * rate].list(),
    voice: drawn.voice(edit rng)[skipped..skipped + length * rate].map(sample => sample + offset),
    room: any_room(edit rng, rate),
  }
}

// A room of either sign, which is as loud as usual or down to a tenth of that.
fn any_room(edit rng: random.Rng, rate: Size) -> List<Echo> {
  echoes = any_song.room(edit rng, rate)
  factor = F32(0.1.pow(rng.float()) * if rng.chance(0.5) { 1.0 } else { -1.0 })
  echoes.map(echo => Echo { lag: echo.lag - echoes[0].lag, gain: factor * echo.gain })
}

fn Draw.leak(self, lag: Size) -> List<F32> { song.leak(@track, @room, lag) }

fn Draw.second(self, sample: Size) -> F64 { F64(sample) / F64(@settings.sample_rate) }

fn Draw.follows(self, what: Str, leak: [F32], echoes: [Due]) -> Bool {
  Take(@settings, song.record(@voice, leak), @track).follows("{what}, {@name}", echoes)
}

fn Draw.due(self, lag: Size, from: Size, seconds: F64) -> Due {
  Due { lag, after: @second(from), by: @second(from) + seconds }
}

// The speaker may wake late. After that the echo jumps, by a little or by a lot.
fn is_followed(seed: Int) -> Bool {
  var rng = random.new(seed)
  draw = Draw(edit rng, seed, 12)
  Settings { sample_rate: rate, weights, .. } = draw.settings
  lag = [0, draw.longest, rng.below(draw.longest), rng.below(draw.longest)][rng.below(4)]
  awake = if rng.chance(0.5) { rng.between(lag, 2 * rate) } else { lag }
  jump = rng.between(5 * rate, 7 * rate)
  near = (lag + rng.between(-weights, weights)).clamp(0, draw.longest)
  later = if rng.chance(0.5) { near } else { rng.below(draw.longest) }

  var echoes: List<Due> = [draw.due(lag, awake, 2.0)]
  delay = max(lag - weights / 8, 0)
  if not (delay <= later < delay + weights / 2) { echoes.push(draw.due(later, jump, 5.0)) }
  leak = silenced(draw.leak(lag), awake)[..jump] + draw.leak(later)[jump..]
  draw.follows("from {lag} to {later}", leak, echoes)
}

fn is_found_without_drums(seed: Int) -> Bool {
  var rng = random.new(1000 + seed)
  draw = Draw(edit rng, seed + 1, 20, has_drums: false)
  lag = rng.below(draw.longest)
  draw.follows("no drums, at {lag}", draw.leak(lag), [draw.due(lag, lag, 10.0)])
}

fn main() -> u8 {
  results = List.filled_by(48, is_followed) + List.filled_by(16, is_found_without_drums)
  if results.has(false) { 1 } else { 0 }
}
