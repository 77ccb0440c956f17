// The track, from what's being played back to what's leaving the filter's window.

import ./rows { Row, WeightCount, flush, lanes, rows_per_pass, smallest_sample }

// The tape moves on by a group of samples at a time.
pub const group = 8

pub type Place = Int where 0 <= it < group

// How many samples can be read from the start of a group. The delay has to be at least this long,
// or the last of them wouldn't have been played yet.
pub const lookahead = group + lanes

// How far a sample is from the start of a group.
pub type Ahead = Int where 0 <= it < lookahead

pub type Tape {
  // A ring of `size` samples. Its start is repeated after its end, so that a read never wraps.
  samples: List<F32>,
  size: Size,
  // Where this group's samples are recorded, and where those that enter and leave its window are.
  played: Size = 0,
  entering: Size,
  leaving: Size,
}
  where samples.size == size + lookahead and size % group == 0 and played % group == 0,
    played < size and entering < size and leaving < size

pub fn Tape.new(delay: Size, window_size: WeightCount) -> Tape {
  require delay >= lookahead

  size = ((delay + window_size) / group + 2) * group
  Tape {
    samples: List.filled(size + lookahead, F32(0)),
    size,
    entering: size - delay,
    leaving: size - delay - window_size,
  }
}

// The longest delay that there's room for, which is at least the one that it was made with.
pub spec fn Tape.room(self, window_size: Int) -> Int { @size - window_size - group - 1 }

pub fn Tape.restart(edit self, delay: Size, window_size: Size) {
  proved require lookahead <= delay <= @room(window_size)

  @samples.fill(0.0)
  (@played, @entering, @leaving) = (0, @size - delay, @size - delay - window_size)
}

pub inline fn Tape.record(edit self, played: [F32; group]) {
  var audible = played
  for i in 0..group { audible[i] = flush(played[i], smallest_sample) }
  for i in 0..group { @samples[@played + i] = audible[i] }
  if @played < lookahead {
    for i in 0..group { @samples[@size + @played + i] = audible[i] }
  }
}

pub inline fn Tape.next_group(edit self) {
  (@played, @entering, @leaving) = (@after(@played), @after(@entering), @after(@leaving))
}

inline fn Tape.after(self, at: Size) -> Size {
  if at + group < @size { at + group } else { at + group - @size }
}

// The sample that enters the window `ahead` samples after the start of this group.
pub inline fn Tape.entering_at(self, ahead: Ahead) -> F32 { @samples[@entering + ahead] }

// A window's overlaps are its dot products with itself and with each of the next 15 windows.
// Returns those at `place`, given those of the sample before it.
pub inline fn Tape.slide_overlaps(self, overlaps: Row, place: Place) -> Row {
  entering = @samples[@entering + place..]
  leaving = @samples[@leaving + place..]
  var row = overlaps
  for k in 0..lanes { row[k] = entering[0].mul_add(entering[k], row[k]) }
  for k in 0..lanes { row[k] = leaving[0].mul_add(-leaving[k], row[k]) }
  row
}

// Returns the overlaps at `place`, without the rounding errors that sliding gathers.
pub inline fn Tape.sum_overlaps(self, place: Place, window_size: Size) -> Row {
  var sums = [[F32(0); lanes]; rows_per_pass], at = (@leaving + place + 1) % @size
  for _ in 0..window_size / group {
    for i in 0..group {
      (sample, r) = (@samples[at + i], i % rows_per_pass)
      for k in 0..lanes {
        sums[r][k] = sample.mul_add(@samples[at + i + k], sums[r][k])
      }
    }

    at = @after(at)
  }

  var row = [F32(0); lanes]
  for k in 0..lanes {
    row[k] = (sums[0][k] + sums[1][k]) + (sums[2][k] + sums[3][k])
  }

  row
}
