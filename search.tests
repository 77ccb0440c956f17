import /tests/helpers/sounds { echoed, noise, silence }

const rate = 8000

// Each delay that's set, with the time in seconds.
fn changes(
  longest: Size,
  microphone: [F32],
  track: [F32],
  hint: Size? = none,
) -> List<(Size, F64)> {
  var search = Search.new(rate, longest, 64, hint), found = List<(Size, F64)>()
  for i, heard in microphone {
    before = search.delay
    search.hear(heard, track[i])
    if search.delay != before {
      found.push((search.delay else panic("a delay is never lost"), F64(i) / F64(rate)))
    }
  }

  found
}

// The changes when the room is one for two seconds, and then another for four.
fn moved(before: [(Int, F64)], after: [(Int, F64)], hint: Size? = none) -> List<(Size, F64)> {
  track = noise(1, 6 * rate)
  changes(2000, echoed(track, before)[..2 * rate] + echoed(track, after)[2 * rate..], track, hint)
}

test "the delay is an eighth of the weights before the echo, or 0, up to the longest" {
  (longest, lag) = each((0, 0), (100, 7), (100, 100), (rate, 9), (rate, rate))
  track = noise(1, lag + 2 * rate)
  found = changes(longest, echoed(track, [(lag, each(0.5, -0.01))]), track)
  expect found.map(change => change.0) == [max(lag - 8, 0)]
}

test "an echo after the longest delay isn't found" {
  track = noise(1, 3 * rate)
  longest = each(0, 1000)
  expect changes(longest, echoed(track, [(longest + each(1, 900), 0.5)]), track).is_empty()
}

test "the delay stays for an echo in the first half of the span, or for none that it can reach" {
  after = each([(992, 0.5)], [(1023, 0.5)], [(2001, 0.5)], [(0, 0.0)])
  expect moved([(1000, 0.5)], after).map(change => change.0) == [992]
}

test "it follows an echo that leaves by a sample, or by far" {
  lag = each(0, 991, 1024, 2000)
  found = moved([(1000, 0.5)], [(lag, 0.5)])
  expect found.map(change => change.0) == [992, max(lag - 8, 0)] and found[1].1 > 2.0
}

test "it leaves an echo for one that's clearly stronger, but not for one that's about as strong" {
  before = [(1000, 0.5), (300, 0.2)]
  expect moved(before, [(1000, 0.5), (300, 0.55)]).size == 1
  expect moved(before, [(1000, 0.3), (300, 0.5)]).map(change => change.0) == [992, 292]
}

test "a hint is kept just if it covers the echo, which is found as soon as without it" {
  (hint, delay) = each((1, 992), (968, 992), (969, 969), (1000, 1000), (1001, 992))
  track = noise(1, 3 * rate)
  microphone = echoed(track, [(1000, each(0.5, -0.01))])
  [(_, second)] = changes(2000, microphone, track) else panic("one echo is found once")
  expect changes(2000, microphone, track, hint) == [(delay, second)]
}

test "a hint is kept for an echo that's about as strong as any, but not for a weaker one" {
  (track, other) = (noise(1, 3 * rate), each(300, 980, 1030))
  (gain, delay) = each((0.52, 992), (0.8, other - 8))
  found = changes(2000, echoed(track, [(1000, 0.5), (other, gain)]), track, hint: 992)
  expect found.map(change => change.0) == [delay]
}

test "a hint isn't kept for the flank of an echo that it just misses" {
  track = noise(1, 3 * rate)
  (flank, hint) = each((999, 968), (1001, 1001))
  found = changes(2000, echoed(track, [(1000, 0.5), (flank, 0.48)]), track, hint)
  expect found.map(change => change.0) == [992]
}

test "a sooner echo waits for a late hint's to be heard, but is still found within two seconds" {
  quiet = each(0, rate)
  track = silence(quiet) + noise(1, 3 * rate)
  (gain, delay, by) = each((0.5, rate - 8, 3.0), (0.0, 2, 2.0))
  found = changes(rate, echoed(track, [(10, 0.3), (rate, gain)]), track, hint: rate - 8)
  expect found.map(change => change.0) == [delay] and found[0].1 <= F64(quiet / rate) + by
}

test "an echo past the longest delay is only found for a hint that covers it" {
  track = noise(1, 3 * rate)
  delays = changes(1000, echoed(track, [(each(1001, 1031), 0.5)]), track, hint: 1000)
  expect delays.map(change => change.0) == [1000]
  expect changes(1000, echoed(track, [(1032, 0.5)]), track, hint: 1000).is_empty()
}

test "that echo keeps the delay from a weaker one, but can't win it later" {
  (echoes, late) = ([(2020, 0.5), (300, 0.3)], [(2020, 0.5)])
  expect moved(echoes, echoes, hint: 2000).map(change => change.0) == [2000]
  expect moved([(300, 0.5)], late, hint: 2000).map(change => change.0) == [292]
}

test "a hint counts for nothing once a delay has been found" {
  (before, after) = ([(1000, 0.5)], [(300, 0.5)])
  expect moved(before, after, hint: 280) == moved(before, after)
  expect moved(before, after, hint: 992) == moved(before, after)
}

test "every job fits in a hop, at the longest delay for a frame's size" {
  sample_rate = each(8000, 12_288, 12_289, 49_152, 49_153)
  search = Search.new(sample_rate, sample_rate, 16_384, hint: each(none, some(sample_rate)))
  expect first_part_job + search.correlation.parts < jobs_per_hop
}
