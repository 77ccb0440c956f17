// A retake keeps the last take's delay if that's right, with what it has learned meanwhile, and
// replaces it if it's wrong.

import leakremover { Settings }
import random
import /demo/song
import /tests/helpers/any_search { Draw }
import /tests/helpers/demo_song {
  counted_in, followed_to, found_by, jumping, leak_of, retake, search, size,
}
import /tests/helpers/report { comes_to, exit_code, meets }
import /tests/helpers/sounds { scaled, silence }
import /tests/helpers/takes { Take }

fn is_kept(name: Str, kept: Take, least: F64) -> Bool {
  kept.keeps(name, by: 2.5) and meets(name, kept.gain(2.5, 10.0), least)
}

fn after_a_count_in(track: [F32]) -> List<Bool> {
  (voice, leak) = (counted_in(), leak_of(track))
  short = Take(Settings { ..search, delay: 8800 }, track, voice, leak)
  jumped = Take(retake, track, voice, jumping(track, 11_000))
  [
    is_kept("the same delay", Take(retake, track, voice, leak), 12.5),
    is_kept("a faint leak", Take(retake, track, voice, scaled(leak, 0.1)), 12.5),
    is_kept("a delay that's a little short", short, 11.5),
    jumped.follows("a jump", [found_by(2.5), followed_to(11_000)])
      and jumped.changes[0].delay == 9006,
    meets("before the jump", jumped.gain(2.5, 10.0), 12.5),
    meets("after the jump", jumped.gain(35.0, 60.0), 12.0),
    Take(retake, track, voice, silence(size)).follows("headphones", []),
  ]
}

fn is_replaced(track: [F32], voice: [F32], delay: Size) -> Bool {
  name = "from {delay}"
  replaced = Take(Settings { ..search, delay }, track, voice, leak_of(track))
  replaced.follows(name, [found_by(2.5)])
    and replaced.started_over()
    and meets(name, replaced.gain(5.0, 15.0), 13.0)
}

fn zero_is_a_search_alone(track: [F32], voice: [F32]) -> Bool {
  alone = Take(Settings { ..search, delay: 0 }, track, voice, leak_of(track))
  alone.answers("a delay of 0", [9006], [found_by(1.2)]) and alone.started_over()
}

// A retake from the last take's answer.
fn after(last: Take, voice: [F32], leak: [F32]) -> Take {
  Take(Settings { ..search, delay: last.changes.last()?.delay else 0 }, last.track, voice, leak)
}

// The echo moves within the span and then out of it, and at last the singer puts on headphones.
fn takes_in_a_row(track: [F32], voice: [F32]) -> List<Bool> {
  first = Take(search, track, voice, leak_of(track))
  second = after(first, counted_in(), leak_of(track, 9100))
  third = after(second, voice, leak_of(track, 9300))
  fourth = after(third, voice, silence(size))
  [
    first.answers("the first take", [9006], [found_by(2.5)]),
    second.keeps("the second take", by: 2.5),
    comes_to("the second take", second.gain(2.5, 10.0), 12.9),
    third.answers("the third take", [9306], [found_by(2.5, 9300)]),
    fourth.follows("the fourth take", []),
  ]
}

// The echo is anywhere in the first half of the span, and often at one end of that. It may be past
// the longest delay.
fn keeps_a_right_delay(seed: Int) -> Bool {
  var rng = random.new(5000 + seed)
  draw = Draw(edit rng, seed, 6)
  half = draw.settings.weights / 2
  delay = if rng.chance(0.25) { draw.longest } else { rng.between(1, draw.longest) }
  lag = delay + [0, half - 1, rng.below(half), rng.below(half)][rng.below(4)]
  draw.retake(delay, draw.leak(lag))
    .keeps("a retake at {lag}, {draw.name}", by: draw.second(lag) + 2.0)
}

// The delay misses the echo by a sample, covers only the room's reflections, or is anywhere else.
fn replaces_a_wrong_delay(seed: Int) -> Bool {
  var rng = random.new(6000 + seed)
  draw = Draw(edit rng, seed, 6)
  half = draw.settings.weights / 2
  lag = rng.between(half + 1, draw.longest - half)
  elsewhere = if rng.chance(0.5) {
    rng.between(1, lag - half)
  } else {
    rng.between(lag + 1, draw.longest)
  }

  delay = [lag - half, lag + 1, lag + rng.between(1, half), elsewhere][rng.below(4)]
  replaced = draw.retake(delay, draw.leak(lag))
  replaced.follows("a retake from {delay}, {draw.name}", [draw.due(lag, lag, 2.0)])
    and replaced.started_over()
}

fn main() -> u8 {
  (track, voice) = (song.track(size), song.voice(size, intro_bars: 2))
  exit_code(
    after_a_count_in(track)
      + [2406, 8600, 9200, 24_000].map(delay => is_replaced(track, voice, delay))
      + [zero_is_a_search_alone(track, voice)]
      + takes_in_a_row(track, voice)
      + List.filled_by(32, keeps_a_right_delay)
      + List.filled_by(32, replaces_a_wrong_delay)
  )
}
