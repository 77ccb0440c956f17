// Times a practice session of ten three-minute songs, each in its own room with a new remover, in
// blocks as an audio callback would hand them over. Making the audio isn't counted.

import io
import leakremover { Remover, SampleRate, Settings, WeightCount }
import random
import /demo/song { sample_rate }

const songs = 10
const size = 180 * sample_rate

type BlockSize = Size where it > 0

// The song is played `delay` samples late, which the settings have too unless they ask for a
// search. A retake's have the last take's delay, which needn't be right.
data Load {
  settings: Settings = Settings { sample_rate, delay: 2400 },
  delay: Size = 2400,
  smallest_block: BlockSize = 64,
  largest_block: BlockSize = 512,
}

fn Load.parse(numbers: [Int?]) -> Load? {
  if numbers.is_empty() { return Load {} }

  [rate, late, weights, smallest, largest] = numbers.first_items(5) else return none
  delay = try Size.of(try late)
  given = Settings {
    sample_rate: try SampleRate.of(try rate),
    delay,
    weights: try WeightCount.of(try weights),
  }

  Load {
    settings: match numbers[5..] {
      [] => given
      [some(longest)] if 0 <= longest <= given.sample_rate => Settings {
        ..given,
        delay: 0,
        longest_delay: longest,
      }
      [some(longest), some(last)] if 0 <= last <= longest <= given.sample_rate => Settings {
        ..given,
        delay: last,
        longest_delay: longest,
      }
      else => return none
    },
    delay,
    smallest_block: try BlockSize.of(try smallest),
    largest_block: try BlockSize.of(max(try smallest, try largest)),
  }
}

fn Load.clean(self, edit audio: [F32], track: [F32], seed: Int) {
  var remover = Remover.new(@settings), rng = random.new(seed), start = 0
  while start < size {
    end = min(start + rng.between(@smallest_block, @largest_block), size)
    remover.clean(edit audio[start..end], track[start..end])
    start = end
  }
}

// The time of the slowest of the smallest blocks. Each counts at its best of three runs, so that
// other programs' turns on the processor are left out.
fn Load.slowest_block(self, recorded: [F32], track: [F32]) -> Duration {
  var times = List.filled(size / @smallest_block, 1h)
  for _ in 0..3 {
    var remover = Remover.new(@settings), audio = copy recorded
    for i in 0..times.size {
      (start, end) = (i * @smallest_block, (i + 1) * @smallest_block)
      started = Clock.monotonic()
      remover.clean(edit audio[start..end], track[start..end])
      times[i] = min(times[i], Clock.monotonic() - started)
    }
  }

  times.max() else 0s
}

fn main() -> u8 {
  load = Load.parse(Env.args().map(arg => arg.to_int())) else return io.report(
    2,
    "usage: bench [RATE DELAY WEIGHTS SMALLEST_BLOCK LARGEST_BLOCK [LONGEST_DELAY [LAST_DELAY]]]",
  )

  track = song.track(size)
  voice = song.voice(size, intro_bars: 2)
  var seconds = 0.0
  for number in 1..=songs {
    recorded = song.record(voice, song.leak(track, song.room(number), load.delay))
    var audio = copy recorded
    started = Clock.monotonic()
    load.clean(edit audio, track, number)
    elapsed = (Clock.monotonic() - started).float_seconds()

    decibels = song.improvement(voice, recorded, audio)
    Console.print("song {number}: {elapsed.to_fixed(3)} s, leak down {decibels.to_fixed(3)} dB")
    seconds += elapsed
  }

  Console.print("all {songs}: {seconds.to_fixed(2)} s")
  recorded = song.record(voice, song.leak(track, song.room(1), load.delay))
  Console.print("the slowest block of {load.smallest_block}: {load.slowest_block(recorded, track)}")
  0
}
