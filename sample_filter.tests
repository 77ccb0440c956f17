import random

// Small whole numbers never round, so the order of the sums can't matter.
test "matches plain sums exactly, on whole numbers" (seed: u8) {
  size = each(64, 192)
  var rng = random.new(seed), filter = SampleFilter.new(size)
  var weights = List.filled(size, 0), window = List.filled(size, 0)
  for _ in 0..3 * size {
    sample = rng.between(-8, 8)
    window.remove(0)
    window.push(sample)

    var prediction = 0
    for i in 0..size { prediction += weights[i] * window[i] }
    expect filter.predict(F32(sample)) == F32(prediction)
    expect filter.energy() == F32(window.sum(x => x * x))

    if rng.chance(0.8) {
      gain = rng.between(-3, 3)
      filter.nudge(F32(gain))
      for i in 0..size { weights[i] += gain * window[i] }
    }
  }
}

test "a loud passage leaves no rounding error in the energy" {
  var rng = random.new(1), filter = SampleFilter.new(64)
  for _ in 0..1000 { _ = filter.predict(F32(rng.normal() * 1000.0)) }
  for _ in 0..128 { _ = filter.predict(0.0) }
  expect filter.energy() == 0.0
}

test "the energy is right as soon as a loud passage has left the window" {
  var rng = random.new(1), filter = SampleFilter.new(64)
  for _ in 0..1000 { _ = filter.predict(F32(rng.normal() * 1000.0)) }
  for _ in 0..64 { _ = filter.predict(1e-6) }
  expect F64(filter.energy()).is_near(64e-12, 1e-16)
}
