// The filter for a track that isn't known in advance. It passes over the weights for each sample.
//
// A nudge depends on the prediction before it, and the vector units would be idle while it's worked
// out. So each nudge reaches the weights one pass late, and the prediction in between allows for
// it: (weights + gain * previous) . window = weights . window + gain * (previous . window).

import ./rows { Row, WeightCount, add_up, dot, lanes, rows_per_pass, shifted, worn_share }

pub type SampleFilter {
  weights: List<Row>,
  // A ring of the window's rows and the two before them. It's stored twice over, so that it can be
  // read from `oldest` onward without wrapping.
  history: List<Row>,
  oldest: Size = 0,
  // The nudges that the next pass over the weights will make, and the pass after that.
  due_gain: F32 = 0.0,
  latest_gain: F32 = 0.0,
  squares: F32 = 0.0,
  // The sum of each sample times the one before it, which is previous . window.
  neighbors: F32 = 0.0,
  wear: F32 = 0.0,
}
  where 0 < weights.size <= 1024 and weights.size % rows_per_pass == 0,
    history.size == 2 * (weights.size + 2) and oldest < weights.size + 2

pub fn SampleFilter.new(size: WeightCount) -> SampleFilter {
  count = size / lanes
  SampleFilter {
    weights: List.filled(count, [F32(0); lanes]),
    history: List.filled(2 * (count + 2), [F32(0); lanes]),
  }
}

pub fn SampleFilter.restart(edit self) {
  @weights.fill([0.0; lanes])
  @history.fill([0.0; lanes])
  (@oldest, @due_gain, @latest_gain) = (0, 0.0, 0.0)
  (@squares, @neighbors, @wear) = (0.0, 0.0, 0.0)
}

pub fn SampleFilter.rows(self) -> Size { @weights.size }

// The sum of the squares of the window's samples.
pub fn SampleFilter.energy(self) -> F32 { @squares }

// The window's samples. Their order isn't that of time, but each place always has the same lag.
pub inline fn SampleFilter.window(self) -> [Row] {
  @history[@oldest + 2..@oldest + 2 + @weights.size]
}

// Moves the window on by one sample, and returns the sum of each weight times its sample.
pub inline fn SampleFilter.predict(edit self, sample: F32) -> F32 {
  ring_size = @weights.size + 2
  leaving = @history[@oldest + 2]
  entering = shifted(leaving, sample)

  dropped = leaving[0]
  before_newest = @history[@oldest + ring_size - 1][lanes - 1]
  before_dropped = @history[@oldest + 1][0]
  @wear += @squares
  @squares += sample * sample - dropped * dropped
  @neighbors += sample * before_newest - dropped * before_dropped

  @history[@oldest] = entering
  @history[@oldest + ring_size] = entering
  @oldest = if @oldest + 1 == ring_size { 0 } else { @oldest + 1 }

  if @squares < worn_share * @wear {
    @squares = dot(@window(), @window())
    @neighbors = dot(@history[@oldest + 1..@oldest + 1 + @weights.size], @window())
    @wear = 0.0
  }

  sum = nudge_and_predict(edit @weights, @history[@oldest..@oldest + ring_size], @due_gain)
  @due_gain = replace(edit @latest_gain, 0.0)
  @due_gain.mul_add(@neighbors, sum)
}

// Adds `gain` times its sample to each weight. Call it at most once after each prediction.
pub fn SampleFilter.nudge(edit self, gain: F32) { @latest_gain = gain }

// Nudges the weights by the window of two samples ago, and applies them to the current one.
inline fn nudge_and_predict(edit weights: [Row], history: [Row], gain: F32) -> F32 {
  require history.size == weights.size + 2

  var sums = [[F32(0); lanes]; rows_per_pass], at: Size = 0
  var earlier = history[0], previous = history[1]
  while at + rows_per_pass <= weights.size {
    for r in 0..rows_per_pass {
      var row = weights[at + r]
      current = history[at + r + 2]
      for k in 0..lanes { row[k] = gain.mul_add(earlier[k], row[k]) }
      weights[at + r] = row
      for k in 0..lanes { sums[r][k] = row[k].mul_add(current[k], sums[r][k]) }
      earlier = previous
      previous = current
    }

    at += rows_per_pass
  }

  add_up(sums)
}
