// Runs the three-minute song through the real vector code, and compares it with the plain version.
// The second time through, the first minute has long phrases, and the microphone is moved twice.

import leakremover { Remover, Settings }
import random
import /demo/song { sample_rate }
import /tests/helpers/demo_song { filled, leak_of }
import /tests/helpers/report { exit_code }
import /tests/helpers/sounds { bits }
import ./plain

const size = 180 * sample_rate
const settings = Settings { sample_rate, delay: 2400 }

// A third of one step of 16-bit audio.
const tolerance: F32 = 1e-5

fn cleaned_in_blocks(recorded: [F32], track: [F32], smallest: Int, largest: Int) -> List<F32> {
  var remover = Remover.new(settings), audio = copy recorded, rng = random.new(1), start = 0
  while start < size {
    end = min(start + rng.between(smallest, largest), size)
    remover.clean(edit audio[start..end], track[start..end])
    start = end
  }

  audio
}

fn agrees(recorded: [F32], track: [F32]) -> Bool {
  whole = cleaned_in_blocks(recorded, track, size, size)
  for (smallest, largest) in [(1, 1), (0, 40), (256, 256), (1, 10_000)] {
    audio = cleaned_in_blocks(recorded, track, smallest, largest)
    if bits(audio) != bits(whole) {
      Console.print("blocks of {smallest} to {largest} samples changed the result")
      return false
    }
  }

  started = Clock.monotonic()
  expected = plain.clean(recorded, track, sample_rate, settings.delay, settings.weights)
  Console.print("the plain version took {Clock.monotonic() - started}")

  var furthest = F32(0)
  for i, sample in whole {
    distance = (sample - expected[i]).abs()
    if not (distance <= tolerance) {
      Console.print("sample {i} is {sample}, but the plain version has {expected[i]}")
      return false
    }

    furthest = max(furthest, distance)
  }

  Console.print("no sample is more than {furthest} from it")
  true
}

fn main() -> u8 {
  track = song.track(size)
  voice = song.voice(size, intro_bars: 2)
  leak = leak_of(track, settings.delay)
  (away, back) = (20 * sample_rate, 100 * sample_rate)
  moved = leak[..away] + leak_of(track, settings.delay, room: 2)[away..back] + leak[back..]

  results = [
    agrees(song.record(voice, leak), track),
    agrees(song.record(filled(voice, [31, 55, 79]), moved), track),
  ]

  exit_code(results)
}
