// Times a practice session of ten three-minute songs, each in its own room with a new remover, in
// blocks as an audio callback would hand them over. Making the audio isn't counted.

import io
import leakremover { Remover, SampleRate, Settings, WeightCount }
import random
import /demo/song { sample_rate }

const songs = 10
const size = 180 * sample_rate

type BlockSize = Size where it > 0

data Load {
  settings: Settings = Settings { sample_rate, delay: 2400 },
  smallest_block: BlockSize = 64,
  largest_block: BlockSize = 512,
}

fn Load.parse(numbers: [Int?]) -> Load? {
  if numbers.is_empty() { return Load {} }

  [rate, delay, weights, smallest, largest] = numbers else return none
  Load {
    settings: Settings {
      sample_rate: try SampleRate.of(try rate),
      delay: try Size.of(try delay),
      weights: try WeightCount.of(try weights),
    },
    smallest_block: try BlockSize.of(try smallest),
    largest_block: try BlockSize.of(max(try smallest, try largest)),
  }
}

fn Load.clean(self, edit audio: [F32], track: [F32], seed: Int) {
  var remover = Remover.new(@settings), rng = random.new(seed), start = 0
  while start < size {
    end = min(start + rng.between(@smallest_block, @largest_block), size)
    remover.clean(edit audio[start..end], track[start..end])
    start = end
  }
}

fn main() -> u8 {
  load = Load.parse(Env.args().map(arg => arg.to_int()))
    else return io.report(2, "usage: bench [RATE DELAY WEIGHTS SMALLEST_BLOCK LARGEST_BLOCK]")

  track = song.track(size)
  voice = song.voice(size, intro_bars: 2)
  var seconds = 0.0
  for number in 1..=songs {
    recorded = song.record(voice, song.leak(track, song.room(number), load.settings.delay))
    var audio = copy recorded
    started = Clock.monotonic()
    load.clean(edit audio, track, number)
    elapsed = (Clock.monotonic() - started).float_seconds()

    decibels = song.improvement(voice, recorded, audio)
    Console.print("song {number}: {elapsed.to_fixed(3)} s, leak down {decibels.to_fixed(3)} dB")
    seconds += elapsed
  }

  Console.print("all {songs}: {seconds.to_fixed(2)} s")
  0
}
