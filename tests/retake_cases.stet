// The owner's cases for starting a retake from the last take's delay, on a minute of the demo's
// song. The bad setting is in finding.tests.

import leakremover { Settings }
import /demo/song { sample_rate }
import /tests/helpers/demo_song {
  counted_in, followed_to, found_by, jumping, leak_of, retake, search, size,
}
import /tests/helpers/report { exit_code, meets }
import /tests/helpers/sounds { scaled, silence }
import /tests/helpers/takes { Due, Take }

fn is_kept(name: Str, delay: Size, voice: [F32], leak: [F32], track: [F32], least: F64) -> Bool {
  kept = Take(Settings { ..search, delay }, track, voice, leak)
  kept.keeps(name, by: 2.5) and meets(name, kept.gain(2.5, 10.0), least)
}

fn is_replaced(delay: Size, voice: [F32], leak: [F32], track: [F32]) -> Bool {
  (name, replaced) = ("from {delay}", Take(Settings { ..search, delay }, track, voice, leak))
  replaced.follows(name, [found_by(2.5)])
    and replaced.started_over()
    and meets(name, replaced.gain(5.0, 15.0), 13.0)
}

// A second speaker plays the track 9,450 late. Its leak is multiplied by one factor until the 20th
// second, and then by the other.
fn two_speakers(track: [F32], room: Int, before: F32, after: F32) -> List<F32> {
  (first, second) = (leak_of(track), leak_of(track, 9450, room))
  List.filled_by(
    size,
    i => first[i] + second[i] * if i < 20 * sample_rate { before } else { after },
  )
}

// Without drums, the delay stays beside a speaker that's 0.8 dB stronger, but not one that's 8 dB.
fn only_leaves_for_a_stronger_speaker(voice: [F32]) -> List<Bool> {
  track = song.track(size, has_drums: false)
  moved = Take(retake, track, voice, two_speakers(track, 3, 0.5, 2.5))
  stronger = Due { lag: 9552, after: 20.0, by: 30.0 }
  [3, 4].map(room => {
    Take(retake, track, voice, two_speakers(track, room, 1.1, 1.1))
      .keeps("a second speaker in room {room}", by: 10.0)
  })
    + [
      moved.follows("a stronger speaker", [found_by(10.0), stronger])
        and moved.changes[0].delay == 9006,
    ]
}

fn main() -> u8 {
  track = song.track(size)
  leak = leak_of(track)
  (introduced, eager) = (song.voice(size, intro_bars: 2), counted_in())
  jumped = Take(retake, track, eager, jumping(track, 11_000))
  alone = Take(Settings { ..search, delay: 0 }, track, introduced, leak)

  results = [
    is_kept("the same delay", 9006, eager, leak, track, 12.5),
    is_kept("a faint leak", 9006, eager, scaled(leak, 0.1), track, 12.5),
    is_kept("a delay that's a little short", 8800, eager, leak, track, 11.5),
    jumped.follows("a jump", [found_by(2.5), followed_to(11_000)])
      and jumped.changes[0].delay == 9006,
    meets("before the jump", jumped.gain(2.5, 10.0), 12.5),
    meets("after the jump", jumped.gain(35.0, 60.0), 12.0),
    alone.follows("a delay of 0", [found_by(1.2)])
      and alone.changes[0].delay == 9006
      and alone.started_over(),
    Take(retake, track, eager, silence(size)).follows("headphones", []),
  ]
    + [2406, 8600, 9200, 24_000].map(delay => is_replaced(delay, introduced, leak, track))
    + only_leaves_for_a_stronger_speaker(introduced)

  exit_code(results)
}
