import random

// Small whole numbers never round, so the order of the sums can't matter. The sizes use each size
// of tile.
test "matches plain sums exactly, on whole numbers" (seed: u8) {
  size = each(64, 320, 768, 1088)
  delay = lookahead + seed % 20
  var rng = random.new(seed), filter = GroupFilter.new(delay, size)
  var weights = List.filled(size, 0), track = List.filled(size + delay - 1, 0)
  for now in 0..size + 150 {
    window = track[now..now + size]
    var prediction = 0
    for i in 0..size { prediction += weights[i] * window[i] }
    expect filter.prediction() == F32(prediction)
    expect filter.energy() == F32(window.sum(x => x * x))

    (gain, sample) = (rng.between(-3, 3), rng.between(-8, 8))
    for i in 0..size { weights[i] += gain * window[i] }
    track.push(sample)
    filter.advance(F32(gain), F32(sample))
  }
}

test "the energy is right as soon as a loud passage has left the window" {
  var rng = random.new(1), filter = GroupFilter.new(lookahead, 64)
  faint = each(0.0, 1e-6)
  for _ in 0..1000 + each(0..group) { filter.advance(0.0, F32(rng.normal() * 1000.0)) }
  for _ in 0..63 + lookahead { filter.advance(0.0, F32(faint)) }
  expect (F64(filter.energy()) - 64.0 * faint * faint).abs() <= 1e-4 * faint * faint
}

test "a whole group leaves the same filter as its samples do, to the last bit" {
  var rng = random.new(1), grouped = GroupFilter.new(29, each(64, 320, 768, 1088))
  var single = copy grouped
  for number in 0..200 {
    // The drop in level has the overlaps summed afresh.
    var played = [F32(0); group]
    for i in 0..group {
      played[i] = F32(rng.normal() * if number < 20 { 1.0 } else { 1e-3 })
    }

    var running = grouped.begin_group(), sums = no_sums
    for place, sample in played {
      gain = gain_for(sample, running.prediction(), running.energy())
      grouped.step(edit running, edit sums, place, gain, sample)
    }

    grouped.end_group(running, sums)
    for sample in played {
      single.advance(gain_for(sample, single.prediction(), single.energy()), sample)
    }
  }

  expect grouped == single
}

fn gain_for(heard: F32, leak: F32, energy: F32) -> F32 { 0.04 * (heard - leak) / (energy + 1.0) }

test "the energy is right when it drops twice in one group" {
  var rng = random.new(each(0..4)), filter = GroupFilter.new(lookahead, 64)
  for _ in 0..100 + each(0..group) { filter.advance(0.0, F32(rng.normal() * 1000.0)) }
  for _ in 0..3 { filter.advance(0.0, F32(rng.normal())) }
  for _ in 0..63 + lookahead { filter.advance(0.0, 0.0) }
  expect filter.running.overlaps == [0.0; lanes]
}
