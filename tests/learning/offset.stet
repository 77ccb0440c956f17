// A constant offset in the microphone neither brings the track back nor spoils the voice.

import leakremover { Settings }
import random
import /demo/song { beat, sample_rate }
import /tests/helpers/demo_song { given, leak_of, size }
import /tests/helpers/report { exit_code, meets }
import /tests/helpers/sounds { raised, scaled }
import /tests/helpers/takes { Take, cleaned }

const draws = 36
const drawn_size = 24 * sample_rate
const stretch = 2 * sample_rate

// What happens in a drawn session. With headphones, there's no more leak.
type Event = nothing | muting | muted_start | pause | headphones | moving

data Session { track: List<F32>, voice: List<F32>, leak: List<F32>, delay: Size, muted: (Int, Int) }

// The singer comes in after one to eight beats. `sung` has no introduction.
fn Session.draw(edit rng: random.Rng, event: Event, band: [F32], sung: [F32]) -> Session {
  var track = copy band[..drawn_size]
  var voice = scaled(sung[..drawn_size], 4.0 * 0.01.pow(rng.float()))
  voice[..rng.between(1, 8) * beat].fill(0.0)

  (at, length) = (rng.between(6 * sample_rate, 10 * sample_rate), rng.between(100, sample_rate))
  if event is :pause { track[at..at + length].fill(0.0) }

  delay = if rng.chance(0.3) { rng.below(24) } else { rng.below(5000) }
  var leak = leak_of(track, delay, room: rng.below(1000))
  if event is :headphones { leak[at..].fill(0.0) }
  if event is :moving {
    leak = leak[..at] + leak_of(track, delay, room: rng.below(1000))[at..]
  }

  muted = match event {
    :muting => (at, at + length)
    :muted_start => (0, length / 10)
    else => (0, 0)
  }

  Session { track, voice, leak: scaled(leak, 2.0 * 0.02.pow(rng.float())), delay, muted }
}

// For each stretch, the power of what the output has besides the voice and the offset. So it also
// counts against the output if any of the offset is taken out.
fn Session.unwanted(self, offset: F64) -> List<F64> {
  var voice = raised(@voice, offset), recorded = song.record(voice, @leak)
  voice[@muted.0..@muted.1].fill(0.0)
  recorded[@muted.0..@muted.1].fill(0.0)

  output = cleaned(Settings { sample_rate, delay: @delay }, recorded, @track)
  var powers = List.filled(drawn_size / stretch, 0.0)
  for i, sample in output { powers[i / stretch] += F64(sample - voice[i]).powi(2) }
  powers
}

// No two seconds of a session may be over 1 dB worse than they'd be without the offset.
fn costs_little(seed: Int, band: [F32], sung: [F32]) -> Bool {
  var rng = random.new(seed)
  event = Event.all[seed % Event.all.size]
  drawn = Session.draw(edit rng, event, band, sung)
  level = if rng.chance(0.5) { 0.05 } else { 0.05 * 0.002.pow(rng.float()) }
  offset = if rng.chance(0.5) { level } else { -level }

  (without, with_offset) = (drawn.unwanted(0.0), drawn.unwanted(offset))
  var worst = F64.infinity()
  for i, power in with_offset { worst = min(worst, 10.0 * (without[i] / power).log10()) }
  meets("draw {seed}, with {event.name} and an offset of {offset.to_fixed(4)}", worst, -1.0)
}

fn main() -> u8 {
  track = song.track(size)
  voice = song.voice(size, intro_bars: 2)
  leak = leak_of(track, given.delay)

  // An offset counts as part of the voice.
  (small, large) = (raised(voice, 0.003), raised(voice, -0.05))
  results = [
    meets("an offset of 0.003", Take(given, track, small, leak).gain(10.0, 60.0), 15.7),
    meets("an offset of -0.05", Take(given, track, large, leak).gain(10.0, 60.0), 15.7),
    meets("a faint leak", Take(given, track, small, scaled(leak, 0.1)).gain(10.0, 60.0), 14.0),
  ]

  sung = song.voice(drawn_size, intro_bars: 0)
  drawn = List.filled_by(draws, seed => costs_little(seed, track, sung))
  exit_code(results + drawn)
}
