// With a search or a retake too, block sizes and refused blocks change nothing, and the output is
// close to the plain version's.

import leakremover { Settings }
import /demo/song { sample_rate }
import /tests/helpers/demo_song { counted_in, jumping, leak_of, retake, search, size }
import /tests/helpers/report { exit_code }
import /tests/helpers/sounds { distance }
import /tests/helpers/takes { Take }
import /tests/plain/plain

fn blocks_leave_a_search_alone(track: [F32], voice: [F32]) -> List<Bool> {
  jumped = Take(search, track, voice, jumping(track, 11_000))
  [jumped.agrees(256), jumped.agrees(size), jumped.agrees(256, refused_after: [10, 3900])]
}

// One retake's delay is right until a jump, and the other's is wrong from the start.
fn blocks_leave_a_retake_alone(track: [F32], voice: [F32]) -> List<Bool> {
  jumped = Take(retake, track, counted_in(), jumping(track, 11_000))
  wrong = Take(Settings { ..search, delay: 9200 }, track, voice, leak_of(track))
  [256, size].flat_map(block => [jumped.agrees(block), wrong.agrees(block)])
}

// Each stretch between two changes of the delay is close to a plain filter's, at that delay.
fn is_close_to_plain(track: [F32], voice: [F32]) -> Bool {
  jumps = leak_of(track)[..size / 3]
    + leak_of(track, 0)[size / 3..size * 2 / 3]
    + leak_of(track, 23_000)[size * 2 / 3..]
  Take { recorded, output, changes, .. } = Take(search, track, voice, jumps)
  var furthest = F32(0)
  for i, change in changes {
    (start, end) = (change.at, changes.get(i + 1)?.at else size)
    expected = plain.clean(recorded[start..end], track[start..end], sample_rate, change.delay, 768)
    furthest = max(furthest, distance(output[start..end], expected))
  }

  Console.print("with {changes}, no sample is more than {furthest} from the plain version's")
  changes.size == 3 and furthest <= 1e-5
}

fn main() -> u8 {
  (track, voice) = (song.track(size), song.voice(size, intro_bars: 2))
  exit_code(
    blocks_leave_a_search_alone(track, voice)
      + blocks_leave_a_retake_alone(track, voice)
      + [is_close_to_plain(track, voice)]
  )
}
