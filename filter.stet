// The weights, and the stretch of track that they apply to, laid out for vector instructions.
//
// A row doesn't hold 16 neighboring samples. With `n` rows of weights, it holds samples that are
// `n` apart, the newest in its last lane. The window is then simply the last `n` rows, and moving
// it on by a sample adds one row and leaves the others as they are. So no load straddles two rows,
// and a row that's loaded once serves both the nudge and the prediction.
//
// A nudge depends on the prediction before it, and the vector units would be idle while it's worked
// out. So each nudge reaches the weights one pass late, and the prediction in between allows for
// it: (weights + gain * previous) . window = weights . window + gain * (previous . window).

pub const lanes = 16

// Four sums are kept side by side, so that each addition needn't wait for the last.
pub const rows_per_pass = 4

pub type Row = [F32; lanes]

// Smaller nudges are flushed to zero.
pub const smallest_gain = 1e-15

// The upper limit is a third of a second at 48 kHz, where one core can still keep up.
pub type WeightCount = Int where 64 <= it <= 16_384 and it % 64 == 0

pub type Filter {
  weights: List<Row>,
  // A ring of the window's rows and the two before them. It's stored twice over, so that it can be
  // read from `oldest` onward without wrapping.
  history: List<Row>,
  oldest: Size = 0,
  // The nudges that the next pass over the weights will make, and the pass after that.
  due_gain: F32 = 0.0,
  latest_gain: F32 = 0.0,
  squares: WindowSum = WindowSum {},
  // The sum of each sample times the one before it, which is previous . window.
  neighbors: WindowSum = WindowSum {},
}
  where 0 < weights.size <= 1024 and weights.size % rows_per_pass == 0,
    history.size == 2 * (weights.size + 2) and oldest < weights.size + 2

pub fn Filter.new(size: WeightCount) -> Filter {
  rows = size / lanes
  Filter {
    weights: List.filled(rows, [F32(0); lanes]),
    history: List.filled(2 * (rows + 2), [F32(0); lanes]),
  }
}

pub fn Filter.rows(self) -> Size { @weights.size }

pub fn Filter.size(self) -> Size { @weights.size * lanes }

// The sum of the squares of the window's samples.
pub fn Filter.energy(self) -> F64 { max(@squares.total, 0.0) }

// The window's samples. Their order isn't that of time, but each place always has the same lag.
pub inline fn Filter.window(self) -> [Row] { @history[@oldest + 2..@oldest + 2 + @weights.size] }

// Moves the window on by one sample, and returns the sum of each weight times its sample.
pub inline fn Filter.predict(edit self, sample: F32) -> F64 {
  ring_size = @weights.size + 2
  leaving = @history[@oldest + 2]
  var entering = [F32(0); lanes]
  for k in 0..lanes {
    entering[k] = if k == lanes - 1 { sample } else { leaving[(k + 1) % lanes] }
  }

  (newest, dropped) = (F64(sample), F64(leaving[0]))
  before_newest = F64(@history[@oldest + ring_size - 1][lanes - 1])
  before_dropped = F64(@history[@oldest + 1][0])
  @squares.slide(newest * newest, dropped * dropped, @size())
  @neighbors.slide(newest * before_newest, dropped * before_dropped, @size())

  @history[@oldest] = entering
  @history[@oldest + ring_size] = entering
  @oldest = if @oldest + 1 == ring_size { 0 } else { @oldest + 1 }

  sum = nudge_and_predict(edit @weights, @history[@oldest..@oldest + ring_size], @due_gain)
  @due_gain = replace(edit @latest_gain, 0.0)
  F64(@due_gain).mul_add(@neighbors.total, F64(sum))
}

// Adds `gain` times its sample to each weight. Call it at most once after each prediction.
pub fn Filter.nudge(edit self, gain: F32) { @latest_gain = gain }

// Nudges the weights by the window of two samples ago, and applies them to the current one.
inline fn nudge_and_predict(edit weights: [Row], history: [Row], gain: F32) -> F32 {
  require history.size == weights.size + 2

  var sums = [[F32(0); lanes]; rows_per_pass], at: Size = 0
  var earlier = history[0], previous = history[1]
  while at + rows_per_pass <= weights.size {
    for r in 0..rows_per_pass {
      var row = weights[at + r]
      current = history[at + r + 2]
      for k in 0..lanes { row[k] = gain.mul_add(earlier[k], row[k]) }
      weights[at + r] = row
      for k in 0..lanes { sums[r][k] = row[k].mul_add(current[k], sums[r][k]) }
      earlier = previous
      previous = current
    }

    at += rows_per_pass
  }

  add_up(sums)
}

// Adds by halves. The order is the same on every processor, and so is the answer.
pub inline fn add_up(sums: [Row; rows_per_pass]) -> F32 {
  var sixteen = [F32(0); 16], eight = [F32(0); 8], four = [F32(0); 4]
  for k in 0..16 {
    sixteen[k] = (sums[0][k] + sums[1][k]) + (sums[2][k] + sums[3][k])
  }

  for k in 0..8 { eight[k] = sixteen[k] + sixteen[k + 8] }
  for k in 0..4 { four[k] = eight[k] + eight[k + 4] }
  (four[0] + four[2]) + (four[1] + four[3])
}

// Turns an inaudible value into zero, since it would lead to subnormal floats, which are very slow.
pub inline fn flush(value: F64, smallest: F64) -> F32 {
  if value.abs() < smallest { return 0.0 }
  F32(value)
}

// A running sum over the window. Adding and subtracting would gather rounding errors forever, so
// `fresh` only adds, and replaces the total each time that it has covered a whole window.
type WindowSum { total: F64 = 0.0, fresh: F64 = 0.0, fresh_count: Size = 0 }

inline fn WindowSum.slide(edit self, entering: F64, leaving: F64, window: Size) {
  @total += entering - leaving
  @fresh += entering
  if @fresh_count + 1 < window { @fresh_count += 1 } else { self = WindowSum { total: @fresh } }
}
