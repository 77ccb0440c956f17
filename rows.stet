// Rows of samples or weights, laid out for vector instructions.
//
// A row doesn't hold 16 neighboring samples. With `n` rows of weights, it holds samples that are
// `n` apart, the newest in its last lane. The window is then simply the last `n` rows, and moving
// it on by a sample adds one row and leaves the others as they are. So no load straddles two rows,
// and a row that's loaded once serves several samples.

pub const lanes = 16

// Four sums are kept side by side, so that each addition needn't wait for the last.
pub const rows_per_pass = 4

pub type Row = [F32; lanes]

// Smaller samples of the track are inaudible. They're flushed to zero, and so are smaller nudges.
pub const smallest_sample: F32 = 1e-10
pub const smallest_gain: F32 = 1e-15

// The upper limit is a third of a second at 48 kHz, where one core can still keep up.
pub type WeightCount = Int where 64 <= it <= 16_384 and it % 64 == 0

// A running sum over the window gathers rounding errors in proportion to its wear, which is the
// total of the energies that the window has had. It's summed afresh when the energy is under this
// share of the wear: every 4,096 samples of a steady track, and as soon as a loud passage is over.
pub const worn_share: F32 = 1.0 / 4096.0

// Drops the first lane, and puts `sample` in the last.
pub inline fn shifted(row: Row, sample: F32) -> Row {
  var next = [F32(0); lanes]
  for k in 0..lanes {
    next[k] = if k == lanes - 1 { sample } else { row[(k + 1) % lanes] }
  }

  next
}

pub inline fn dot(weights: [Row], window: [Row]) -> F32 {
  require window.size == weights.size

  var sums = [[F32(0); lanes]; rows_per_pass], at: Size = 0
  while at + rows_per_pass <= weights.size {
    for r in 0..rows_per_pass {
      (row, samples) = (weights[at + r], window[at + r])
      for k in 0..lanes { sums[r][k] = row[k].mul_add(samples[k], sums[r][k]) }
    }

    at += rows_per_pass
  }

  add_up(sums)
}

// Adds `gain` times its sample to each weight.
pub inline fn add_scaled(edit weights: [Row], gain: F32, window: [Row]) {
  require window.size == weights.size

  for at, samples in window {
    var row = weights[at]
    for k in 0..lanes { row[k] = gain.mul_add(samples[k], row[k]) }
    weights[at] = row
  }
}

pub inline fn shrink(edit weights: [Row], divisor: F64) {
  for edit row in weights {
    for k in 0..lanes { row[k] = flush(F32(F64(row[k]) / divisor), smallest_gain) }
  }
}

// Adds by halves. The order is the same on every processor, and so is the answer.
pub inline fn add_up(sums: [Row; rows_per_pass]) -> F32 {
  var sixteen = [F32(0); 16], eight = [F32(0); 8], four = [F32(0); 4]
  for k in 0..16 {
    sixteen[k] = (sums[0][k] + sums[1][k]) + (sums[2][k] + sums[3][k])
  }

  for k in 0..8 { eight[k] = sixteen[k] + sixteen[k + 8] }
  for k in 0..4 { four[k] = eight[k] + eight[k + 4] }
  (four[0] + four[2]) + (four[1] + four[3])
}

// One instruction, where `max` takes four to allow for NaNs.
pub inline fn larger(a: F32, b: F32) -> F32 {
  if a > b { a } else { b }
}

// Turns an inaudible value into zero, since it would lead to subnormal floats, which are very slow.
pub inline fn flush(value: F32, smallest: F32) -> F32 {
  if value.abs() < smallest { 0.0 } else { value }
}

// Rounds a tiny gain to a multiple of about `smallest_gain`, which is cheaper than `flush`.
pub inline fn flush_gain(gain: F32) -> F32 { (gain + 1e-8) - 1e-8 }
