// The filter for a track that's known a little in advance. It makes one pass over the weights for
// each group of eight samples, so each row that it loads serves eight multiplications.
//
// Every weight still gets every sample's nudge, in order, but a group late. A prediction allows for
// the nudges that haven't reached the weights yet, since
//   (weights + gain * earlier) . window = weights . window + gain * (earlier . window).
// The last product, which is the overlap of two windows, depends only on the track.
//
// Each sample's gain has to wait for the one before. To fill that wait, each sample of a group also
// does a quarter of a pass that doesn't depend on it. The first four make the last group's nudges,
// and the other four apply the weights to the next group's windows.

import ./rows { Row, WeightCount, flush_gain, lanes, shifted, worn_share }
import ./tape { Place, Tape, group, lookahead }

const quarters = 4

// The history has this many more rows than a window, to cover the last, this and the next group.
const extra_rows = 3 * group

// Where the first windows of three groups start in the history.
const last_group_row = 1
const this_group_row = last_group_row + group
const next_group_row = this_group_row + group

// A tile is as many rows of weights as are worked on in registers at once.
const tile_rows = 12
const small_tile_rows = 4

const wear_per_group = F32(group) * worn_share

type Pass = nudging | predicting
type Side = Int where 0 <= it <= 1
type Quarter = Int where 0 <= it < quarters

// The next group's predictions so far, with their lanes still to be added up. They'd be slower
// without AVX-512 if they were part of `Running`.
pub type Sums = [Row; group]

pub const no_sums: Sums = [[0.0; lanes]; group]

// What each sample hands to the next. It fits in registers while a whole group is cleaned.
pub type Running {
  // Lane k is what's known of the prediction for k samples from now.
  predictions: Row = [0.0; lanes],
  // Lane k is the window's overlap with the one k samples later.
  overlaps: Row = [0.0; lanes],
}

// The sum of each weight times its sample.
pub inline fn Running.prediction(self) -> F32 { @predictions[0] }

// The sum of the squares of the window's samples.
pub inline fn Running.energy(self) -> F32 { @overlaps[0] }

// What stays in memory. Single samples and whole groups change it by the same two methods, `step`
// and `end_group`, so they round alike.
type Core {
  // This group's gains are on one side, and the last group's on the other.
  gains: [[F32; group]; 2] = [[0.0; group]; 2],
  side: Side = 0,
  // The least energy that the overlaps can still be trusted at.
  worn_below: F32 = 0.0,
  // This group's samples of the track. They go on the tape when it ends.
  played: [F32; group] = [0.0; group],
  tape: Tape,
  weights: List<Row>,
  // The rows from `oldest` on are in use. They're moved back to the start when they reach the end.
  history: List<Row>,
  oldest: Size = 0,
}
  where 0 < weights.size <= 1024 and weights.size % quarters == 0,
    oldest + weights.size + extra_rows + group <= history.size

pub type GroupFilter {
  running: Running = Running {},
  sums: Sums = no_sums,
  pub readonly place: Place = 0,
  core: Core,
}
  claim if @place == 0 { identical(@sums, no_sums) }

pub fn GroupFilter.new(delay: Size, size: WeightCount) -> GroupFilter {
  require delay >= lookahead

  count = size / lanes
  GroupFilter {
    core: Core {
      tape: Tape.new(delay, size),
      weights: List.filled(count, [F32(0); lanes]),
      history: List.filled(2 * (count + extra_rows), [F32(0); lanes]),
    },
  }
}

pub fn GroupFilter.rows(self) -> Size { @core.weights.size }

// The longest delay that it can be restarted with.
pub spec fn GroupFilter.room(self) -> Int { @core.tape.room(@rows() * lanes) }

pub fn GroupFilter.restart(edit self, delay: Size) {
  proved require lookahead <= delay <= @room()

  @core.tape.restart(delay, @rows() * lanes)
  @core.weights.fill([0.0; lanes])
  @core.history.fill([0.0; lanes])
  (@core.gains, @core.side) = ([[0.0; group]; 2], 0)
  (@core.worn_below, @core.played, @core.oldest) = (0.0, [0.0; group], 0)
  (@running, @sums, @place) = (Running {}, no_sums, 0)
}

pub fn GroupFilter.is_between_groups(self) -> Bool { @place == 0 }

pub inline fn GroupFilter.prediction(self) -> F32 { @running.prediction() }

pub inline fn GroupFilter.energy(self) -> F32 { @running.energy() }

// The window's samples. Their order isn't that of time, but each place always has the same lag.
pub inline fn GroupFilter.window(self) -> [Row] { @window_at(@place) }

pub inline fn GroupFilter.window_at(self, place: Place) -> [Row] {
  start = @core.oldest + this_group_row + place
  @core.history[start..start + @core.weights.size]
}

// Adds `gain` times its sample to each weight, and moves on by one sample of the track.
pub inline fn GroupFilter.advance(edit self, gain: F32, played: F32) {
  place = @place
  var running = @running, sums = copy @sums
  @core.step(edit running, edit sums, place, gain, played)
  if place + 1 < group {
    (@running, @sums, @place) = (running, sums, place + 1)
  } else {
    (@running, @sums, @place) = (@core.end_group(running, sums), no_sums, 0)
  }
}

// A faster way to advance by a whole group is to call this, then `step` for each place, starting
// with `no_sums`, and then `end_group`.
pub inline fn GroupFilter.begin_group(self) -> Running {
  claim if @is_between_groups() { identical(@part_way(result, no_sums, 0), self) }

  @running
}

pub inline fn GroupFilter.step(
  edit self,
  edit running: Running,
  edit sums: Sums,
  place: Place,
  gain: F32,
  played: F32,
) {
  proved require @is_between_groups(), place > 0 or identical(sums, no_sums)

  claim @is_between_groups()
  claim identical(
    @part_way(running, sums, place + 1),
    (old self).part_way(old running, old sums, place).advanced(gain, played),
  )

  @core.step(edit running, edit sums, place, gain, played)
}

pub inline fn GroupFilter.end_group(edit self, running: Running, sums: Sums) {
  proved require @is_between_groups()

  claim identical(self, (old self).part_way(running, sums, group))

  @running = @core.end_group(running, sums)
}

// The filter that a caller's `running` and `sums` stand for, after `steps` calls of `step`.
pub spec fn GroupFilter.part_way(self, running: Running, sums: Sums, steps: Int) -> GroupFilter {
  require 0 <= steps <= group

  claim result.rows() == @rows()

  if steps == 0 { return GroupFilter { running, core: @core } }
  if steps < group {
    return GroupFilter { running, sums, place: steps, core: @core }
  }

  @core.ended(running, sums)
}

// A claim can't call a method that edits, so these two make the call on a copy.
fn Core.ended(take self, running: Running, sums: Sums) -> GroupFilter {
  claim never panics
  claim terminates

  next = @end_group(running, sums)
  GroupFilter { running: next, core: self }
}

pub fn GroupFilter.advanced(take self, gain: F32, played: F32) -> GroupFilter {
  claim never panics
  claim terminates

  @advance(gain, played)
  self
}

inline fn Core.step(
  edit self,
  edit running: Running,
  edit sums: Sums,
  place: Place,
  gain: F32,
  played: F32,
) {
  @played[place] = played
  running.predictions = after_nudge(running.predictions, gain, running.overlaps)
  @gains[@side][place] = flush_gain(gain)
  if place + 1 < group { running.overlaps = @slide(running.overlaps, place + 1) }
  if place < quarters {
    @pass_quarter(:nudging, place, edit sums)
  } else {
    @pass_quarter(:predicting, place - quarters, edit sums)
  }
}

// Returns what the next group starts with.
inline fn Core.end_group(edit self, running: Running, sums: Sums) -> Running {
  predictions = with_totals(running.predictions, sums)
  @tape.record(@played)
  @start_group(running.energy())
  Running { predictions, overlaps: @slide(running.overlaps, 0) }
}

// Allows for a nudge in the coming predictions, and moves them on by a sample.
inline fn after_nudge(predictions: Row, gain: F32, overlaps: Row) -> Row {
  var row = predictions
  for k in 0..lanes { row[k] = gain.mul_add(overlaps[k], row[k]) }
  shifted(row, 0.0)
}

inline fn Core.pass_quarter(edit self, pass: Pass, quarter: Quarter, edit sums: Sums) {
  count = @weights.size / quarters
  var at = quarter * count
  end = at + count
  while at + tile_rows <= end {
    @pass_tile<tile_rows>(pass, at, edit sums)
    at += tile_rows
  }

  while at + small_tile_rows <= end {
    @pass_tile<small_tile_rows>(pass, at, edit sums)
    at += small_tile_rows
  }

  while at < end {
    @pass_tile<1>(pass, at, edit sums)
    at += 1
  }
}

inline fn Core.pass_tile<n>(edit self, pass: Pass, at: Size, edit sums: Sums) {
  require at + n <= @weights.size

  history = @history[@oldest + at..]
  match pass {
    :nudging => nudge_tile<n>(edit @weights[at..], history[last_group_row..], @gains[1 - @side])
    :predicting => predict_tile<n>(@weights[at..], history[next_group_row..], edit sums)
  }
}

inline fn nudge_tile<n>(edit weights: [Row], history: [Row], gains: [F32; group]) {
  require n <= weights.size, n + group - 1 <= history.size

  // Going by rows of history keeps only eight rows of weights in registers at a time.
  var tile = [[F32(0); lanes]; n]
  for h in 0..n + group - 1 {
    if h < n { tile[h] = weights[h] }
    samples = history[h]
    for r in 0..n {
      if 0 <= h - r < group {
        for k in 0..lanes { tile[r][k] = gains[h - r].mul_add(samples[k], tile[r][k]) }
      }
    }

    if h >= group - 1 { weights[h - (group - 1)] = tile[h - (group - 1)] }
  }
}

inline fn predict_tile<n>(weights: [Row], history: [Row], edit sums: Sums) {
  require n <= weights.size, n + group - 1 <= history.size

  var samples = [[F32(0); lanes]; n + group - 1]
  for i in 0..group - 1 { samples[i] = history[i] }
  for r in 0..n {
    samples[r + group - 1] = history[r + group - 1]
    row = weights[r]
    for i in 0..group {
      for k in 0..lanes { sums[i][k] = row[k].mul_add(samples[r + i][k], sums[i][k]) }
    }
  }
}

// Completes a group's predictions. What was allowed for in the group after it is dropped, since
// those nudges will have reached the weights by then.
inline fn with_totals(predictions: Row, sums: Sums) -> Row {
  first = add_pairs(add_pairs(sums[0], sums[1]), add_pairs(sums[2], sums[3]))
  second = add_pairs(add_pairs(sums[4], sums[5]), add_pairs(sums[6], sums[7]))
  var totals = add_pairs(add_pairs(first, second), [0.0; lanes])
  for k in 0..lanes {
    totals[k] += if k < group { predictions[k] } else { 0.0 }
  }

  totals
}

// The sum of each two neighboring lanes, of `a` and then of `b`.
inline fn add_pairs(a: Row, b: Row) -> Row {
  var even = [F32(0); lanes], odd = [F32(0); lanes]
  for k in 0..lanes {
    even[k] = if k < lanes / 2 { a[2 * k % lanes] } else { b[2 * k % lanes] }
  }

  for k in 0..lanes {
    odd[k] = if k < lanes / 2 { a[(2 * k + 1) % lanes] } else { b[(2 * k + 1) % lanes] }
  }

  for k in 0..lanes { even[k] += odd[k] }
  even
}

// Moves on by a group, and adds the rows that the group after it needs.
inline fn Core.start_group(edit self, energy: F32) {
  @side = 1 - @side
  @worn_below = energy.mul_add(wear_per_group, @worn_below)
  @tape.next_group()

  used = @weights.size + extra_rows
  for i in 0..group {
    sample = @tape.entering_at(group + i)
    @history[@oldest + used + i] = shifted(@history[@oldest + extra_rows + i], sample)
  }

  oldest = @oldest + group
  if oldest + used + group <= @history.size {
    @oldest = oldest
  } else {
    for i in 0..used { @history[i] = @history[oldest + i] }
    @oldest = 0
  }
}

// Returns the overlaps at `place`, given those of the sample before it.
inline fn Core.slide(edit self, overlaps: Row, place: Place) -> Row {
  row = @tape.slide_overlaps(overlaps, place)
  if row[0] >= @worn_below { return row }

  // The energy may drop again before this group ends, so its wear is counted now.
  fresh = @tape.sum_overlaps(place, @weights.size * lanes)
  @worn_below = fresh[0] * wear_per_group
  fresh
}
