// A remover that finds its own delay, on a few seconds of noise.

import leakremover { Remover, Settings, max_sample }
import sim
import tasks
import /tests/helpers/sounds { bits, echoed, noise, silence }
import /tests/helpers/takes { Take, cleaned }

const rate = 8000
const searching = Settings { sample_rate: rate, longest_delay: 600, weights: 64 }

// These recordings are an echo alone, with no voice or hiss.
fn unsung(settings: Settings, microphone: [F32], track: [F32]) -> Take {
  Take.of_recording(settings, track, silence(track.size), microphone)
}

// The echo is at one lag for a second and a half, and then at another.
fn two_lags(track: [F32], first: Int, second: Int) -> List<F32> {
  echoed(track, [(first, 0.5)])[..12_000] + echoed(track, [(second, 0.5)])[12_000..]
}

test "the longest delay is from 0 to a second, and a delay can't be over it" {
  sim.allow_panics(3)
  for (delay, longest, is_good) in [
    (0, 0, true),
    (0, rate, true),
    (0, rate + 1, false),
    (0, -1, false),
    (5, 600, true),
    (600, 600, true),
    (601, 600, false),
  ] {
    is_accepted = {
      _ = tasks.isolated(() => Settings { ..searching, delay, longest_delay: Size(longest) })
      true
    } catch _ {
      false
    }

    expect is_accepted == is_good
  }
}

test "a remover that's given a delay alone answers with it, wherever the echo is" {
  delay = each(0, 400)
  var remover = Remover.new(Settings { sample_rate: rate, delay, weights: 64 })
  var audio = echoed(noise(1, 2 * rate), [(200, 0.5)])
  expect remover.delay() == delay
  remover.clean(edit audio, noise(1, 2 * rate))
  expect remover.delay() == delay
}

// These go from each kind of filter to each kind.
test "it's untouched until a delay is set, and then as from a new remover with that delay" {
  (first, second) = each((3, 600), (500, 20), (31, 3), (100, 300))
  track = noise(1, 42_000)
  microphone = two_lags(track, first, second)
  Take { output: audio, changes, .. } = unsung(searching, microphone, track)
  expect changes.map(change => change.delay) == [max(first - 8, 0), max(second - 8, 0)]

  var expected = copy microphone[..changes[0].at]
  for i, change in changes {
    end = changes.get(i + 1)?.at else track.size
    given = Settings { sample_rate: rate, delay: change.delay, weights: 64 }
    expected += cleaned(given, microphone[change.at..end], track[change.at..end])
  }

  expect bits(audio) == bits(expected)
  expect bits(cleaned(searching, microphone, track)) == bits(expected)
  expect audio.last_items(100).all(sample => sample.abs() < 0.01)
}

test "the recording is untouched within the longest delay and the weights, after the track" {
  track = noise(1, 2 * rate) + silence(1000)
  microphone = echoed(track, [(each(3, 600), 0.5)])[..2 * rate] + noise(2, 1000)
  audio = cleaned(Settings { ..searching, delay: each(0, 2, 590) }, microphone, track)
  over = 2 * rate + 600 + 64
  expect audio[2 * rate - 1].abs() < 0.01 and bits(audio[over..]) == bits(microphone[over..])
}

test "nothing is found in a recording that isn't an echo, however extreme" {
  track = each(noise(1, 2 * rate), List.filled(2 * rate, max_sample))
  microphone = each(
    noise(2, 2 * rate).map(sample => 2.0 * max_sample * sample),
    noise(2, 2 * rate).map(sample => 1e-40 * sample),
    silence(2 * rate),
    List.filled(2 * rate, F32(0.05)),
  )

  var remover = Remover.new(Settings { ..searching, delay: each(0, 100) }), audio = copy microphone
  remover.clean(edit audio, track)
  expect remover.delay() is none and bits(audio) == bits(microphone)
}

test "a retake whose delay is right is untouched until that's found, and has learned meanwhile" {
  (delay, lag) = each((1, 1), (23, 54), (24, 30), (569, 600))
  (retake, track) = (Settings { ..searching, delay }, noise(1, 2 * rate))
  microphone = echoed(track, [(lag, 0.5)])
  Take { output: audio, changes, .. } = unsung(retake, microphone, track)
  expect changes.map(change => change.delay) == [delay]

  alone = cleaned(Settings { ..retake, longest_delay: none }, microphone, track)
  expected = microphone[..changes[0].at] + alone[changes[0].at..]
  expect bits(audio) == bits(expected)
  expect bits(cleaned(retake, microphone, track)) == bits(expected)
}

// The echo later jumps to where the wrong delay would cover it.
test "a retake whose delay is wrong gives just what a search alone does" {
  (delay, lag) = each((5, 4), (5, 37), (300, 3), (300, 299))
  (retake, track) = (Settings { ..searching, delay }, noise(1, 42_000))
  microphone = two_lags(track, lag, delay + 30)
  expected = unsung(searching, microphone, track)
  expect unsung(retake, microphone, track).changes == expected.changes
  expect bits(cleaned(retake, microphone, track)) == bits(expected.output)
}
