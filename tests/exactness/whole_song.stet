// Runs the three-minute song through the real vector code, and compares it with the plain version.
// The second time through, the first minute has long phrases, and the microphone is moved twice.

import /demo/song { sample_rate }
import /tests/helpers/demo_song { filled, given, leak_of }
import /tests/helpers/report { exit_code, is_within }
import /tests/helpers/sounds { bits, distance }
import /tests/helpers/takes { cleaned, cleaned_in_blocks }
import /tests/plain/plain

const size = 180 * sample_rate

// A third of one step of 16-bit audio.
const tolerance: F32 = 1e-5

fn agrees(recorded: [F32], track: [F32]) -> Bool {
  whole = cleaned(given, recorded, track)
  for (smallest, largest) in [(1, 1), (0, 40), (256, 256), (1, 10_000)] {
    audio = cleaned_in_blocks(given, recorded, track, smallest, largest)
    if bits(audio) != bits(whole) {
      Console.print("blocks of {smallest} to {largest} samples changed the result")
      return false
    }
  }

  started = Clock.monotonic()
  expected = plain.clean(recorded, track, sample_rate, given.delay, given.weights)
  Console.print("the plain version took {Clock.monotonic() - started}")
  Console.print("no sample is more than {distance(whole, expected)} from it")
  is_within("the whole song", whole, expected, tolerance)
}

fn main() -> u8 {
  track = song.track(size)
  voice = song.voice(size, intro_bars: 2)
  leak = leak_of(track, given.delay)
  (away, back) = (20 * sample_rate, 100 * sample_rate)
  moved = leak[..away] + leak_of(track, given.delay, room: 2)[away..back] + leak[back..]

  results = [
    agrees(song.record(voice, leak), track),
    agrees(song.record(filled(voice, [31, 55, 79]), moved), track),
  ]

  exit_code(results)
}
