import random

// Small whole numbers never round, so the order of the sums can't matter. The sizes use each size
// of tile.
test "matches plain sums exactly, on whole numbers" (seed: u8) {
  size = each(64, 320, 1088)
  var rng = random.new(seed), filter = GroupFilter.new(size)
  var weights = List.filled(size, 0), track = List.filled(size + lookahead - 1, 0)
  for now in 0..size + 150 {
    window = track[now..now + size]
    var prediction = 0
    for i in 0..size { prediction += weights[i] * window[i] }
    expect filter.prediction() == F32(prediction)
    expect filter.energy() == F32(window.sum(x => x * x))

    (gain, sample) = (rng.between(-3, 3), rng.between(-8, 8))
    for i in 0..size { weights[i] += gain * window[i] }
    track.push(sample)
    filter.advance(F32(gain), F32(sample))
  }
}

test "the energy is right as soon as a loud passage has left the window" {
  var rng = random.new(1), filter = GroupFilter.new(64)
  faint = each(0.0, 1e-6)
  for _ in 0..1000 + each(0..group) { filter.advance(0.0, F32(rng.normal() * 1000.0)) }
  for _ in 0..63 + lookahead { filter.advance(0.0, F32(faint)) }
  expect (F64(filter.energy()) - 64.0 * faint * faint).abs() <= 1e-4 * faint * faint
}
