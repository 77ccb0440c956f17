// Finds out whether loud output is singing, or leak that the filter hasn't learned.
//
// The probe is a second filter, which tries to predict the first one's output from the track. It
// can predict nearly all of a leak, but only part of a voice, even one that's in tune. What it
// predicts is never subtracted, so it may chase the voice freely, and it only needs a few of the
// samples.

import ./rows { Row, WeightCount, add_scaled, dot, flush, lanes, shrink, smallest_gain }

const samples_per_second = 3000

// A sample's worth is compared with the total of about this many seconds before it.
const memory_seconds = 2.0

// A sample that's worth 1/300 of that total has half of its error removed. So the probe learns
// slowly in steady singing, and fast enough in a breath to be done before the breath is.
const eagerness = 300.0

// Keeps divisors from zero, and the total from becoming subnormal.
const floor = 1e-20

// A window with less energy is all but silent, and is hardly learned from.
const smallest_energy = 1e-8

pub type Probe {
  weights: List<Row>,
  pub readonly stride: Size,
  skipped: Size = 0,
  decay: F64,
  total_worth: F64 = 0.0,
  // Sums of power over the frame so far: the output's, and that of what the probe didn't predict.
  output: F64 = floor,
  missed: F64 = floor,
  last_unexplained: F64 = 1.0,
} where weights.size > 0

pub fn Probe.new(sample_rate: Size, size: WeightCount) -> Probe {
  stride = sample_rate / samples_per_second
  Probe {
    weights: List.filled(size / lanes, [F32(0); lanes]),
    stride,
    decay: 1.0 - F64(stride) / (memory_seconds * F64(sample_rate)),
  }
}

pub fn Probe.restart(edit self) {
  @weights.fill([0.0; lanes])
  (@skipped, @total_worth) = (0, 0.0)
  (@output, @missed, @last_unexplained) = (floor, floor, 1.0)
}

pub fn Probe.rows(self) -> Size { @weights.size }

// Counts a sample, and says whether it's one to learn from.
pub inline fn Probe.is_due(edit self) -> Bool {
  if @skipped + 1 < @stride {
    @skipped += 1
    return false
  }

  @skipped = 0
  true
}

// Predicts a sample of output, and learns from it according to its `worth`, which has any scale.
pub inline fn Probe.learn(edit self, output: F64, energy: F64, window: [Row], worth: F64) {
  require window.size == @rows()

  error = output - F64(dot(@weights, window))
  @output += output * output
  @missed += error * error

  @total_worth = @decay * @total_worth + worth + floor
  step = eagerness * worth / (eagerness * worth + @total_worth)

  gain = flush(F32(error * (step / (energy + smallest_energy))), smallest_gain)
  add_scaled(edit @weights, gain, window)
}

// Returns the share of the output's power that the probe didn't predict, in this frame or the last,
// whichever is more. It can keep up with a held note for one frame by luck, but seldom for two.
pub fn Probe.end_frame(edit self) -> F64 {
  unexplained = replace(edit @missed, floor) / replace(edit @output, floor)

  // Weights that do worse than none are dropped, the more the worse they do. Unlearning them could
  // take many breaths, as after loud singing over a faint track.
  if unexplained > 1.0 { shrink(edit @weights, unexplained) }

  max(replace(edit @last_unexplained, unexplained), unexplained)
}
