// Keeps a wrong prediction from making the recording much louder than it was.
//
// Weights can be far off for a while, as when they've been learned from a soft note that the singer
// hummed along with, or the microphone has been switched off. The prediction is then faded out. The
// filter still learns from its whole error.

import ./pace { SampleRate }
import ./rows { larger }

// A peak sinks by a factor of e in 50 ms.
const sinking_per_second = 20.0

// Each sample also takes this off a peak, so that it reaches zero without becoming subnormal.
const smallest_peak: F32 = 1e-20

pub type Limiter {
  // The share of a peak that's lost at each sample. The share that's kept would round too coarsely.
  release: F32,
  // The recent peaks of the recording, and of what's left after subtracting the whole prediction.
  pub readonly heard_peak: F32 = 0.0,
  pub readonly error_peak: F32 = 0.0,
} where 0.0 <= release <= 1.0

pub fn Limiter.new(sample_rate: SampleRate) -> Limiter {
  claim result.heard_peak == 0.0

  Limiter { release: F32(sinking_per_second / F64(sample_rate)) }
}

// Returns `error` as long as its peak is at most twice the recording's, and `heard` once it's three
// times. The fade between them has no step, so that rounding can't tip it one way or the other.
pub inline fn Limiter.output(edit self, heard: F32, error: F32) -> F32 {
  @heard_peak = larger(@sunk(@heard_peak), heard.abs())
  @error_peak = larger(@sunk(@error_peak), error.abs())
  limit = 2.0 * @heard_peak
  if @error_peak <= limit { return error }

  share = 3.0 - @error_peak / @heard_peak
  faded = share.mul_add(error - heard, heard)

  // The fade keeps to the limit by itself, apart from rounding.
  if share > 0.0 and faded == faded { faded.clamp(-limit, limit) } else { heard }
}

inline fn Limiter.sunk(self, peak: F32) -> F32 { peak - peak.mul_add(@release, smallest_peak) }

// A claim can't call a method that edits, so this makes the call on a copy.
pub fn Limiter.stepped(take self, heard: F32, error: F32) -> (Limiter, F32) {
  claim never panics

  output = @output(heard, error)
  (self, output)
}
