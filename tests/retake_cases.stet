// The owner's cases for starting a retake from the last take's delay, on a minute of the demo's
// song. The bad setting is in finding.tests.

import leakremover { Settings }
import /demo/song { sample_rate }
import /tests/helpers/searched { Due, Take }
import /tests/helpers/session { meets, size }
import /tests/helpers/sounds { scaled, silence, silenced }

// The room's strongest echo is at 102, and the song is played 9,000 late.
const found = Due { lag: 9102, after: 0.0, by: 2.5 }

fn leak_of(track: [F32], late: Size = 9000) -> List<F32> { song.leak(track, song.room(1), late) }

fn retake(delay: Size, voice: [F32], leak: [F32], track: [F32]) -> Take {
  Take(Settings { sample_rate, delay, longest_delay: 24_000 }, song.record(voice, leak), track)
}

fn is_kept(name: Str, delay: Size, voice: [F32], leak: [F32], track: [F32], least: F64) -> Bool {
  kept = retake(delay, voice, leak, track)
  kept.keeps(name, track, by: 2.5) and meets(name, kept.gain(voice, 2.5, 10.0), least)
}

fn is_replaced(delay: Size, voice: [F32], leak: [F32], track: [F32]) -> Bool {
  (name, replaced) = ("from {delay}", retake(delay, voice, leak, track))
  replaced.follows(name, [found])
    and replaced.started_over(track)
    and meets(name, replaced.gain(voice, 5.0, 15.0), 13.0)
}

// A second speaker plays the track 9,450 late. Its leak is multiplied by one factor until the 20th
// second, and then by the other.
fn two_speakers(track: [F32], room: Int, before: F32, after: F32) -> List<F32> {
  (first, second) = (leak_of(track), song.leak(track, song.room(room), 9450))
  List.filled_by(
    size,
    i => first[i] + second[i] * if i < 20 * sample_rate { before } else { after },
  )
}

// Without drums, the delay stays beside a speaker that's 0.8 dB stronger, but not one that's 8 dB.
fn only_leaves_for_a_stronger_speaker(voice: [F32]) -> List<Bool> {
  track = song.track(size, has_drums: false)
  moved = retake(9006, voice, two_speakers(track, 3, 0.5, 2.5), track)
  stronger = Due { lag: 9552, after: 20.0, by: 30.0 }
  [3, 4].map(room => {
    retake(9006, voice, two_speakers(track, room, 1.1, 1.1), track)
      .keeps("a second speaker in room {room}", track, by: 10.0)
  })
    + [
      moved.follows("a stronger speaker", [Due { ..found, by: 10.0 }, stronger])
        and moved.changes[0].delay == 9006,
    ]
}

fn main() -> u8 {
  track = song.track(size)
  leak = leak_of(track)
  introduced = song.voice(size, intro_bars: 2)
  counted_in = silenced(song.voice(size, intro_bars: 0), 2 * song.beat)
  jumping = leak[..20 * sample_rate] + leak_of(track, 11_000)[20 * sample_rate..]
  jumped = retake(9006, counted_in, jumping, track)
  wrong = retake(9200, introduced, leak, track)
  alone = retake(0, introduced, leak, track)

  results = [
    is_kept("the same delay", 9006, counted_in, leak, track, 12.5),
    is_kept("a faint leak", 9006, counted_in, scaled(leak, 0.1), track, 12.5),
    is_kept("a delay that's a little short", 8800, counted_in, leak, track, 11.5),
    jumped.follows("a jump", [found, Due { lag: 11_102, after: 20.0, by: 25.0 }])
      and jumped.changes[0].delay == 9006,
    meets("before the jump", jumped.gain(counted_in, 2.5, 10.0), 12.5),
    meets("after the jump", jumped.gain(counted_in, 35.0, 60.0), 12.0),
    alone.follows("a delay of 0", [Due { ..found, by: 1.2 }])
      and alone.changes[0].delay == 9006
      and alone.started_over(track),
    retake(9006, counted_in, silence(size), track).follows("headphones", []),
  ]
    + [2406, 8600, 9200, 24_000].map(delay => is_replaced(delay, introduced, leak, track))
    + only_leaves_for_a_stronger_speaker(introduced)
    + [256, size].flat_map(block => [jumped.agrees(track, block), wrong.agrees(track, block)])

  if results.has(false) { 1 } else { 0 }
}
