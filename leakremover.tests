import random
import /tests/helpers/sounds { noise, peak }

// One in ten is zero, which the gate counts.
fn any_samples(edit rng: random.Rng, size: Size) -> List<F32> {
  List.filled_by(size, _ => if rng.chance(0.1) { F32(0) } else { F32(rng.float() - 0.5) })
}

// The second block has the end of a frame in it.
test "cutting a block anywhere changes neither the audio nor the remover" {
  var rng = random.new(1)
  var remover = Remover.new(Settings { sample_rate: 8000, delay: each(5, 29), weights: 64 })
  for played in any_samples(edit rng, each(80, 779)) {
    _ = remover.clean_sample(F32(rng.float() - 0.5), played)
  }

  (microphone, track) = (any_samples(edit rng, 32), any_samples(edit rng, 32))
  for cut in 0..=32 {
    (whole, split) = any_blocks_change_nothing(remover, microphone, track, [cut])
    expect whole == split
  }
}

// The rest are about the weights. The limiter would hide a blow-up from the output.

const small = Settings { sample_rate: 8000, delay: 5, weights: 64 }

// One for each filter.
const both_ways = [small, Settings { ..small, delay: 29 }]

// The highest peak that subtracting the whole prediction would leave, as the limiter sees it.
fn unlimited_peak(settings: Settings, microphone: [F32], track: [F32]) -> F32 {
  var remover = Remover.new(settings), most = F32(0)
  for i, heard in microphone {
    output = remover.clean_sample(heard, track[i])
    :given(cleaner, _) = remover.mode else panic("these settings have a delay")
    expect cleaner.limiter.error_peak.is_finite() and output.is_finite()
    most = max(most, max(cleaner.limiter.error_peak, output.abs()))
  }

  most
}

// The level is that of most of the samples, unless they're filtered as zeros.
table Extreme | level: F32? {
  silence     | none
  subnormal   | none
  faint       | 1e-5
  ordinary    | 0.3
  loudest     | max_sample
  stuck       | max_sample
  alternating | max_sample
  click       | 1e-5
}

fn Extreme.samples(self, seed: Int) -> List<F32> {
  match self {
    :silence => List.filled(900, F32(0))
    :subnormal => noise(seed, 900, 1e-40)
    :faint => noise(seed, 900, 1e-5)
    :ordinary => noise(seed, 900, 0.3)
    :loudest => noise(seed, 900, F64(max_sample))
    :stuck => List.filled(900, max_sample)
    :alternating => List.filled_by(900, i => if i % 2 == 0 { max_sample } else { -max_sample })
    :click => List.filled_by(900, i => if i == 450 { max_sample } else { F32(1e-5) })
  }
}

type Passages = List<(Extreme, Extreme)> where it.size <= 8

fn expect_no_blow_up(settings: Settings, passages: [(Extreme, Extreme)]) {
  var microphone = List<F32>(), track = List<F32>(), quietest = max_sample
  for i, (heard, played) in passages {
    microphone.append(heard.samples(2 * i))
    track.append(played.samples(2 * i + 1))
    if played.level is some(level) { quietest = min(quietest, level) }
  }

  // Any filter takes a little of an unrelated recording for leak, and that grows with the track.
  grown = min(0.5 * peak(microphone) * (peak(track) / quietest), 0.15 * peak(track))
  expect unlimited_peak(settings, microphone, track) <= 3.0 * peak(microphone) + grown
}

test "extreme audio never makes the filter blow up" (passages: Passages) {
  expect_no_blow_up(each(both_ways), passages)
}

// Generated passages nearly always have a loud one in the recording, which raises the limit.
test "nor does any change of track under a recording that stays quiet" {
  heard = each(Extreme.subnormal, :faint, :ordinary)
  (first, second) = (each(Extreme.all), each(Extreme.all))
  expect_no_blow_up(each(both_ways), [
    (heard, first),
    (heard, second),
    (heard, first),
    (heard, second),
  ])
}

test "a loud track that turns faint doesn't make the filter blow up" {
  var track = List<F32>()
  for seed in 0..4 {
    track += noise(seed, 700, F64(max_sample)) + noise(seed, 2500, 3e-5)
  }

  // A recording that's about as faint as the track passes for leak, until the track is loud again.
  (level, limit) = each((0.3, 0.4), (0.01, 0.03), (1e-4, 1.5), (1e-6, 0.5))
  settings = Settings { ..each(both_ways), weights: 1024 }
  microphone = noise(9, track.size, level)
  expect F64(unlimited_peak(settings, microphone[..3200], track[..3200])) < 1.3 * level
  expect F64(unlimited_peak(settings, microphone, track)) < limit
}
