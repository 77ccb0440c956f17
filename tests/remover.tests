// The rules in NOTES.md, on short stretches of noise.

import leakremover { Remover, Settings, max_sample }
import random
import /tests/helpers/sounds { bits, distance, echoed, noise, peak, raised, silence }
import /tests/helpers/takes { cleaned }
import /tests/plain/plain

const small = Settings { sample_rate: 8000, delay: 5, weights: 64 }

// A delay of 24 or more is cleaned by groups of samples, and a shorter one by single samples.
const both_ways = [small, Settings { ..small, delay: 29 }]

// The track at half its level, `lag` samples late.
fn echo(track: [F32], lag: Size) -> List<F32> { echoed(track, [(lag, 0.5)]) }

data Input { microphone: List<F32>, track: List<F32> }

// A track with a silent gap, and a recording of its echo with bursts of another sound, and
// a moment when it was muted.
fn any_input(seed: Int, size: Size, delay: Size = 0) -> Input {
  var rng = random.new(seed), track = noise(seed + 1, size, 0.3)
  gap = rng.below(size)
  track[gap..min(gap + rng.below(300), size)].fill(0.0)

  var microphone = echo(track, rng.between(max(delay, 5), 63))
  for i, sample in noise(seed + 2, size, 0.4) {
    microphone[i] += if i / 1700 % 2 == 1 { sample } else { 0.01 * sample }
  }

  muted = rng.below(size)
  microphone[muted..min(muted + rng.below(100), size)].fill(0.0)
  Input { microphone, track }
}

test "an echo is learned at either end of the window" {
  delay = each(0, 1, 23, 24, 25, 2400)
  track = noise(1, delay + 16_000, 0.3)
  microphone = echo(track, delay + each(0, 63))
  expect peak(cleaned(Settings { ..small, delay }, microphone, track).last_items(1000)) < 1e-3
}

test "an echo just outside the window stays" {
  track = noise(1, 16_000, 0.3)
  settings = each(both_ways)
  microphone = echo(track, settings.delay + each(-1, 64))
  expect peak(cleaned(settings, microphone, track).last_items(1000)) > 0.1
}

test "a silent track leaves every bit of the recording alone" (samples: List<F32>) {
  original = samples + [-0.0, 1e-42, max_sample]
  var remover = Remover.new(each(both_ways)), audio = copy original
  remover.clean(edit audio, List.filled(audio.size, each(F32(0.0), F32(-0.0)))) catch _ {
    expect peak(original) > max_sample
  }

  expect bits(audio) == bits(original)
}

test "the recording is untouched again once the track's echo is over" {
  track = noise(1, 2000, 0.3) + silence(500)
  settings = each(both_ways)
  over = 2000 + settings.delay + settings.weights
  microphone = echo(track, settings.delay + 4)[..2000] + noise(2, 500, 0.3)
  expect bits(cleaned(settings, microphone, track)[over..]) == bits(microphone[over..])
}

test "an echo is removed to its last sample, and what was learned lasts through a pause" {
  settings = each(both_ways)
  reach = settings.delay + settings.weights
  end = 16_000 + each(0, 3)
  track = noise(1, end, 0.3) + silence(reach + 100_000) + noise(2, 500, 0.3)

  // The hiss keeps the microphone from counting as muted.
  hiss = noise(3, track.size, 1e-4)
  leak = echo(track, reach - 1)
  microphone = List.filled_by(track.size, i => leak[i] + hiss[i])
  audio = cleaned(settings, microphone, track)
  (over, again) = (end - 1 + reach, track.size - 500)
  expect microphone[over - 1].abs() > 0.01
  expect bits(audio[over..again]) == bits(microphone[over..again])
  expect peak(audio[15_000..]) < 1e-3
}

test "a muted microphone stays silent, and what was learned is kept" {
  track = noise(1, 20_000, 0.3)
  settings = each(both_ways)
  var microphone = echo(track, settings.delay + 4)
  microphone[16_000..19_000].fill(0.0)
  audio = cleaned(settings, microphone, track)
  expect peak(audio[16_031..19_000]) == 0.0
  expect peak(audio[19_000..]) < 1e-3
}

test "a microphone that's switched off, but still hisses, isn't given the track" {
  track = noise(1, 24_000, 0.3)
  settings = each(both_ways)
  offset = each(F32(0), F32(0.05))
  hiss = raised(noise(2, 6000, 1e-4), offset)
  leak = raised(echo(track, settings.delay + 4), offset)
  audio = cleaned(settings, leak[..16_000] + hiss + leak[22_000..], track)
  expect bits(audio[16_500..22_000]) == bits(hiss[500..])
  expect peak(raised(audio[22_100..], -offset)) < 1e-3
}

test "an offset stays in the output as the track stops and starts, and through muting" {
  settings = each(both_ways)
  offset = each(F32(0.003), F32(-0.05))
  track = noise(1, 16_000, 0.3) + silence(1000) + noise(2, 3000, 0.3)
  var microphone = raised(echo(track, settings.delay + 4), offset)
  microphone[..each(0, 100)].fill(0.0)
  microphone[18_000..19_000].fill(0.0)
  audio = cleaned(settings, microphone, track)
  expect peak(raised(audio[15_000..18_000], -offset)) < 1e-4
  expect peak(audio[18_031..19_000]) == 0.0
  expect peak(raised(audio[19_000..], -offset)) < 1e-3
}

test "a track is filtered as zeros only where it's under 1e-10" {
  settings = each(both_ways)
  (level, is_filtered) = each((F32(0.9e-10), false), (F32(1.1e-10), true))
  track = noise(1, 4000, 0.3) + List.filled(200, level)
  microphone = echo(track, settings.delay + 4)
  audio = cleaned(settings, microphone, track)
  expect (bits(audio[4100..]) != bits(microphone[4100..])) == is_filtered
}

test "a voice that's over full scale isn't clipped" {
  settings = each(both_ways)
  track = noise(1, 16_100, 0.3)
  var microphone = echo(track, settings.delay + 4)
  voice = each(F32(-900), F32(1.5))
  microphone[16_000] += voice
  expect (cleaned(settings, microphone, track)[16_000] - voice).abs() < 1e-3
}

test "block sizes never change the result" (seed: u8, sizes: List<u8>) {
  settings = each(both_ways)
  Input { microphone, track } = any_input(seed, 4000, settings.delay)
  var remover = Remover.new(settings), audio = copy microphone, at = 0
  for size in sizes {
    end = min(at + size, audio.size)
    remover.clean(edit audio[at..end], track[at..end])
    at = end
  }

  for i in at..audio.size { remover.clean(edit audio[i..i + 1], track[i..i + 1]) }

  expect bits(audio) == bits(cleaned(settings, microphone, track))
}

test "the result is close to the plain version's" (seed: u8) {
  settings = Settings { ..small, delay: each(0, 5, 24, 45), weights: each(64, 192) }
  Input { microphone, track } = any_input(seed, 4000, settings.delay)
  expected = plain.clean(microphone, track, settings.sample_rate, settings.delay, settings.weights)
  actual = cleaned(settings, microphone, track)
  expect distance(actual, expected) < 1e-5
}

// A slow wave under a steady track has the weights grow far beyond those of any room.
test "no sample comes out more than twice as loud as the recording has been" (seed: u8) {
  var rng = random.new(seed), microphone = List<F32>(), track = List<F32>()
  for _ in 0..4 {
    (heard, played) = (1e-4.pow(rng.float()), 1e-4.pow(rng.float()))
    (heard_speed, played_speed) = (1e-4.pow(rng.float()), 1e-4.pow(rng.float()))
    microphone += List.filled_by(1000, i => F32(heard * (heard_speed * F64(i)).cos()))
    track += List.filled_by(1000, i => F32(played * (played_speed * F64(i)).cos()))
  }

  var loudest = F32(0)
  for i, sample in cleaned(each(both_ways), microphone, track) {
    loudest = max(loudest, microphone[i].abs())
    expect sample.abs() <= 2.0 * loudest
  }
}

test "the most weights, at another sample rate, are close to the plain version too" {
  settings = Settings { sample_rate: 44_100, delay: each(0, 24), weights: 16_384 }
  Input { microphone, track } = any_input(1, 300)
  expected = plain.clean(microphone, track, 44_100, settings.delay, 16_384)
  actual = cleaned(settings, microphone, track)
  expect distance(actual, expected) < 1e-5
}

test "a refused block changes neither the audio nor what comes after" {
  settings = each(both_ways)
  Input { microphone, track } = any_input(1, 1000)
  var remover = Remover.new(settings), audio = copy microphone
  remover.clean(edit audio[..500], track[..500])

  bad = each(F32.nan(), F32.infinity(), -F32.infinity(), F32(1000.1), F32(-1000.1))
  var good_block: List<F32> = [0.1, 0.2, 0.3], bad_block: List<F32> = [0.1, bad, 0.3]
  expect remover.clean(edit good_block, track[..2]) fails :sizes_differ(3, 2)
  expect remover.clean(edit good_block, bad_block) fails :bad_track_sample(1)
  expect remover.clean(edit bad_block, good_block) fails :bad_microphone_sample(1)
  expect good_block == [0.1, 0.2, 0.3] and bits(bad_block) == bits([0.1, bad, 0.3])

  remover.clean(edit audio[500..], track[500..])
  expect bits(audio) == bits(cleaned(settings, microphone, track))
}

test "a refusal says what was wrong" {
  expect "{leakremover.BadBlock.sizes_differ(3, 2)}"
    == "the microphone has 3 samples, but the track has 2"
  expect "{leakremover.BadBlock.bad_track_sample(7)}"
    == "track sample 7 isn't a number from -1000 to 1000"
}

// What's said of a block of 16 samples, with NaNs at these places.
fn refusal(in_microphone: [Int], in_track: [Int]) -> Text {
  var remover = Remover.new(small), microphone = noise(1, 16), track = noise(2, 16)
  for at in in_microphone { microphone[at] = F32.nan() }
  for at in in_track { track[at] = F32.nan() }
  remover.clean(edit microphone, track) catch problem { return "{problem}" }
  "it was accepted"
}

test "a refusal names the microphone's first bad sample, or else the track's" {
  expect refusal([7, 9], [2]) == "microphone sample 7 isn't a number from -1000 to 1000"
  expect refusal([], [2, 5]) == "track sample 2 isn't a number from -1000 to 1000"
}
