// Finds out whether a loud error is singing, or leak that the filter hasn't learned.
//
// The probe is a second filter, which tries to predict the first one's error from the track. It
// can predict nearly all of a leak, but only part of a voice, even one that's in tune. What it
// predicts is never subtracted, so it may chase the voice freely, and it only needs a few of the
// samples.
//
// A small change of the room leaves mostly drums and weak notes, of which it predicts no more than
// of a voice. But a voice is one note, which repeats after a period, and a band's leak is many.

import ./rows { Row, WeightCount, add_scaled, dot, flush, lanes, shrink, smallest_gain }

const samples_per_second = 3000

// A sample's worth is compared with the total of about this many seconds before it.
const memory_seconds = 2.0

// A sample that's worth 1/300 of that total has half of what was missed learned. So the probe
// learns slowly in steady singing, and fast enough in a breath to be done before the breath is.
const eagerness = 300.0

// A repeat is looked for up to this many of its samples back, which is about 10 ms.
const longest_period = 32

// A frame is in doubt by the share of its error that was missed, and this many times the share
// that repeats. The doubt is the mean of this many frames, which fit inside a breath.
const repeat_weight = 1.2
const judged_frames = 4

// A breath is far quieter than the singing just before it. So the doubt is divided by a root of how
// far the error has dropped within this many frames, which takes off up to an eighth, at 20 dB.
const frames = 7
const deepest_drop = 100.0
const drop_power = 0.03

// Keeps divisors from zero, and the total from becoming subnormal.
const floor = 1e-20

// A window with less energy is all but silent, and is hardly learned from.
const smallest_energy = 1e-8

pub type Probe {
  weights: List<Row>,
  pub readonly stride: Size,
  skipped: Size = 0,
  decay: F64,
  total_worth: F64 = 0.0,
  // Sums of power over the frame so far: the error's, and that of what the probe didn't predict.
  error: F64 = floor,
  missed: F64 = floor,
  last_unexplained: F64 = 1.0,
  // The last samples of the error, newest first, and the frame's sums of each times those before
  // it.
  recent: [F64; longest_period] = [0.0; longest_period],
  products: [F64; longest_period] = [0.0; longest_period],
  // The last frames, oldest first.
  verdicts: [Verdict; frames] = [Verdict {}; frames],
} where weights.size > 0

type Verdict { error: F64 = floor, doubt: F64 = 1.0 }

// Two measures of how much the error seems to be singing.
pub data Finding {
  // The share of its power that the probe didn't predict, in this frame or the last, whichever is
  // more. It can keep up with a held note for one frame by luck, but seldom for two.
  unexplained: F64,
  // About 1 for noise, more for a voice, and less for a band that the probe partly predicts.
  doubt: F64,
}

pub fn Probe.new(sample_rate: Size, size: WeightCount) -> Probe {
  stride = sample_rate / samples_per_second
  Probe {
    weights: List.filled(size / lanes, [F32(0); lanes]),
    stride,
    decay: 1.0 - F64(stride) / (memory_seconds * F64(sample_rate)),
  }
}

pub fn Probe.restart(edit self) {
  @weights.fill([0.0; lanes])
  (@skipped, @total_worth) = (0, 0.0)
  (@error, @missed, @last_unexplained) = (floor, floor, 1.0)
  (@recent, @products) = ([0.0; longest_period], [0.0; longest_period])
  @verdicts = [Verdict {}; frames]
}

pub fn Probe.rows(self) -> Size { @weights.size }

// Counts a sample, and says whether it's one to learn from.
pub inline fn Probe.is_due(edit self) -> Bool {
  if @skipped + 1 < @stride {
    @skipped += 1
    return false
  }

  @skipped = 0
  true
}

// Predicts a sample of the error, and learns from it according to its `worth`, which has any scale.
pub inline fn Probe.learn(edit self, error: F64, energy: F64, window: [Row], worth: F64) {
  require window.size == @rows()

  miss = error - F64(dot(@weights, window))
  @error += error * error
  @missed += miss * miss
  earlier = @recent
  for k in 0..longest_period { @products[k] = error.mul_add(earlier[k], @products[k]) }
  for k in 1..longest_period { @recent[k] = earlier[k - 1] }
  @recent[0] = error

  @total_worth = @decay * @total_worth + worth + floor
  step = eagerness * worth / (eagerness * worth + @total_worth)

  gain = flush(F32(miss * (step / (energy + smallest_energy))), smallest_gain)
  add_scaled(edit @weights, gain, window)
}

pub fn Probe.end_frame(edit self) -> Finding {
  error = replace(edit @error, floor)
  unexplained = replace(edit @missed, floor) / error

  // Weights that do worse than none are dropped, the more the worse they do. Unlearning them could
  // take many breaths, as after loud singing over a faint track.
  if unexplained > 1.0 { shrink(edit @weights, unexplained) }

  var repeating = 0.0
  for product in replace(edit @products, [0.0; longest_period]) {
    repeating = max(repeating, (product / error).powi(2))
  }

  for at in 1..frames { @verdicts[at - 1] = @verdicts[at] }
  @verdicts[frames - 1] = Verdict { error, doubt: unexplained + repeat_weight * repeating }
  Finding {
    unexplained: max(replace(edit @last_unexplained, unexplained), unexplained),
    doubt: @doubt(error),
  }
}

fn Probe.doubt(self, error: F64) -> F64 {
  var loudest = error
  for verdict in @verdicts { loudest = max(loudest, verdict.error) }
  mean = @verdicts[frames - judged_frames..].sum(verdict => verdict.doubt) / F64(judged_frames)
  mean / min(loudest / error, deepest_drop).pow(drop_power)
}
