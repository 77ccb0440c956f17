// The filter for a track that's known a little in advance. It makes one pass over the weights for
// each group of eight samples, so each row that it loads serves eight multiplications.
//
// Every weight still gets every sample's nudge, in order, but a group late. A prediction allows for
// the nudges that haven't reached the weights yet, since
//   (weights + gain * earlier) . window = weights . window + gain * (earlier . window).
// The last product, which is the overlap of two windows, depends only on the track.
//
// Each sample's gain has to wait for the one before. To fill that wait, each sample of a group also
// does a quarter of a pass that doesn't depend on it. The first four make the last group's nudges,
// and the other four apply the weights to the next group's windows.

import ./rows { Row, WeightCount, dot, flush, lanes, shifted, smallest_gain, worn_share }

pub const group = 8
pub const quarters = 4

// How many samples early the filter is given the track.
pub const lookahead = 4 * group

// The history has this many more rows than a window, to cover the last group and the lookahead.
const extra_rows = group + lookahead

// Where the first windows of three groups start in the history.
const last_group_row = 1
const this_group_row = last_group_row + group
const next_group_row = this_group_row + group

// A tile is as many rows of weights as are worked on in registers at once.
const tile_rows = 12

pub type Place = Int where 0 <= it < group
type Quarter = Int where 0 <= it < quarters

pub type GroupFilter {
  // The next group's predictions so far, with their lanes still to be added up.
  sums: [Row; group] = [[0.0; lanes]; group],
  // Lane k is what's known of the prediction for k samples from now.
  predictions: Row = [0.0; lanes],
  // For each sample of this group, lane k is its window's overlap with the one k samples later.
  overlaps: [Row; group] = [[0.0; lanes]; group],
  // The samples that enter and leave the window, from the start of this group on.
  entering: [F32; lookahead] = [0.0; lookahead],
  leaving: [F32; lookahead] = [0.0; lookahead],
  // What this group has been given so far, and the last group's gains.
  arrived: [F32; group] = [0.0; group],
  gains: [F32; group] = [0.0; group],
  due_gains: [F32; group] = [0.0; group],
  wear: F32 = 0.0,
  place: Place = 0,
  weights: List<Row>,
  // The rows from `oldest` on are in use. They're moved back to the start when they reach the end.
  history: List<Row>,
  oldest: Size = 0,
}
  where 0 < weights.size <= 1024 and weights.size % quarters == 0,
    oldest + weights.size + extra_rows + group <= history.size

pub fn GroupFilter.new(size: WeightCount) -> GroupFilter {
  count = size / lanes
  GroupFilter {
    weights: List.filled(count, [F32(0); lanes]),
    history: List.filled(2 * (count + extra_rows), [F32(0); lanes]),
  }
}

pub fn GroupFilter.rows(self) -> Size { @weights.size }

// The sum of each weight times its sample.
pub inline fn GroupFilter.prediction(self) -> F32 { @predictions[0] }

// The sum of the squares of the window's samples.
pub inline fn GroupFilter.energy(self) -> F32 { @overlaps[@place][0] }

// The window's samples. Their order isn't that of time, but each place always has the same lag.
pub inline fn GroupFilter.window(self) -> [Row] { @window_at(@place) }

// The window of the sample that's `offset` after this group's first.
inline fn GroupFilter.window_at(self, offset: Size) -> [Row] {
  require offset < lookahead

  start = @oldest + this_group_row + offset
  @history[start..start + @weights.size]
}

// Adds `gain` times its sample to each weight, and moves the window on by one sample. `upcoming` is
// the sample that will enter it `lookahead` moves after the last one.
pub inline fn GroupFilter.advance(edit self, gain: F32, upcoming: F32) {
  place = @place
  @arrived[place] = upcoming
  @gains[place] = gain
  @predictions = after_nudge(@predictions, gain, @overlaps[place])
  if place < quarters {
    @nudge_quarter(place)
  } else {
    var sums = @sums
    @predict_quarter(place - quarters, edit sums)
    @sums = sums
  }

  if place + 1 < group {
    @place = place + 1
  } else {
    @place = 0
    @predictions = with_totals(@predictions, @sums)
    @sums = [[0.0; lanes]; group]
    @start_group()
  }
}

// Allows for a nudge in the coming predictions, and moves them on by a sample.
inline fn after_nudge(predictions: Row, gain: F32, overlaps: Row) -> Row {
  var row = predictions
  for k in 0..lanes { row[k] = gain.mul_add(overlaps[k], row[k]) }
  shifted(row, 0.0)
}

inline fn GroupFilter.nudge_quarter(edit self, quarter: Quarter) {
  count = @weights.size / quarters
  var at = quarter * count
  (end, start) = (at + count, @oldest + last_group_row)
  while at + tile_rows <= end {
    nudge_tile<tile_rows>(edit @weights[at..], @history[start + at..], @due_gains)
    at += tile_rows
  }

  while at + 4 <= end {
    nudge_tile<4>(edit @weights[at..], @history[start + at..], @due_gains)
    at += 4
  }

  while at < end {
    nudge_tile<1>(edit @weights[at..], @history[start + at..], @due_gains)
    at += 1
  }
}

inline fn nudge_tile<n>(edit weights: [Row], history: [Row], gains: [F32; group]) {
  require n <= weights.size, n + group - 1 <= history.size

  var tile = [[F32(0); lanes]; n], samples = [[F32(0); lanes]; n + 7]
  for r in 0..n { tile[r] = weights[r] }
  for r in 0..n - 1 { samples[r] = history[r] }
  for i in 0..group {
    samples[i + n - 1] = history[i + n - 1]
    gain = gains[i]
    for r in 0..n {
      for k in 0..lanes { tile[r][k] = gain.mul_add(samples[r + i][k], tile[r][k]) }
    }
  }

  for r in 0..n { weights[r] = tile[r] }
}

inline fn GroupFilter.predict_quarter(self, quarter: Quarter, edit sums: [Row; group]) {
  count = @weights.size / quarters
  var at = quarter * count
  (end, start) = (at + count, @oldest + next_group_row)
  while at + tile_rows <= end {
    predict_tile<tile_rows>(@weights[at..], @history[start + at..], edit sums)
    at += tile_rows
  }

  while at + 4 <= end {
    predict_tile<4>(@weights[at..], @history[start + at..], edit sums)
    at += 4
  }

  while at < end {
    predict_tile<1>(@weights[at..], @history[start + at..], edit sums)
    at += 1
  }
}

inline fn predict_tile<n>(weights: [Row], history: [Row], edit sums: [Row; group]) {
  require n <= weights.size, n + group - 1 <= history.size

  var samples = [[F32(0); lanes]; n + 7]
  for i in 0..group - 1 { samples[i] = history[i] }
  for r in 0..n {
    samples[r + group - 1] = history[r + group - 1]
    row = weights[r]
    for i in 0..group {
      for k in 0..lanes { sums[i][k] = row[k].mul_add(samples[r + i][k], sums[i][k]) }
    }
  }
}

// Completes a group's predictions. What was allowed for in the group after it is dropped, since
// those nudges will have reached the weights by then.
inline fn with_totals(predictions: Row, sums: [Row; group]) -> Row {
  first = add_pairs(add_pairs(sums[0], sums[1]), add_pairs(sums[2], sums[3]))
  second = add_pairs(add_pairs(sums[4], sums[5]), add_pairs(sums[6], sums[7]))
  var totals = add_pairs(add_pairs(first, second), [0.0; lanes])
  for k in 0..lanes {
    totals[k] += if k < group { predictions[k] } else { 0.0 }
  }

  totals
}

// The sum of each two neighboring lanes, of `a` and then of `b`.
inline fn add_pairs(a: Row, b: Row) -> Row {
  var even = [F32(0); lanes], odd = [F32(0); lanes]
  for k in 0..lanes {
    even[k] = if k < lanes / 2 { a[2 * k % lanes] } else { b[2 * k % lanes] }
  }

  for k in 0..lanes {
    odd[k] = if k < lanes / 2 { a[(2 * k + 1) % lanes] } else { b[(2 * k + 1) % lanes] }
  }

  for k in 0..lanes { even[k] += odd[k] }
  even
}

inline fn GroupFilter.start_group(edit self) {
  for i in 0..group { @due_gains[i] = flush(@gains[i], smallest_gain) }
  @extend_history()
  @slide_overlaps()
  for i in 0..lookahead - group { @entering[i] = @entering[i + group] }
  for i in 0..lookahead - group { @leaving[i] = @leaving[i + group] }
  for i in 0..group { @entering[lookahead - group + i] = @arrived[i] }
  for i in 0..group {
    @leaving[lookahead - group + i] = @history[@oldest + lookahead + i][0]
  }
}

inline fn GroupFilter.extend_history(edit self) {
  used = @weights.size + extra_rows
  for i in 0..group {
    @history[@oldest + used + i] = shifted(@history[@oldest + extra_rows + i], @arrived[i])
  }

  oldest = @oldest + group
  if oldest + used + group <= @history.size {
    @oldest = oldest
  } else {
    for i in 0..used { @history[i] = @history[oldest + i] }
    @oldest = 0
  }
}

inline fn GroupFilter.slide_overlaps(edit self) {
  var row = @overlaps[group - 1]
  @wear = row[0].mul_add(F32(group), @wear)
  var least = worn_share * @wear
  for i in 0..group {
    (entered, left) = (@entering[group + i], @leaving[group + i])
    for k in 0..lanes { row[k] = entered.mul_add(@entering[group + i + k], row[k]) }
    for k in 0..lanes { row[k] = (-left).mul_add(@leaving[group + i + k], row[k]) }
    if row[0] < least {
      row = @sum_overlaps(i)
      (least, @wear) = (0.0, 0.0)
    }

    @overlaps[i] = row
  }
}

simd fn GroupFilter.sum_overlaps(self, place: Place) -> Row {
  var row = [F32(0); lanes]
  for k in 0..lanes { row[k] = dot(@window_at(place), @window_at(place + k)) }
  row
}
