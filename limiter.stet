// Keeps a wrong prediction from making the recording much louder than it was.
//
// Weights can be far off for a while, as when they've been learned from a soft note that the singer
// hummed along with, or the microphone has been switched off. The prediction is then faded out. The
// filter still learns from its whole error.

import ./audio { SampleRate }
import ./rows { larger }

// A peak sinks by a factor of e in 50 ms.
const sinking_per_second = 20.0

// Each sample also takes this off a peak, so that it reaches zero without becoming subnormal.
const smallest_peak: F32 = 1e-20

pub type Limiter {
  // The share of a peak that's lost at each sample. The share that's kept would round too coarsely.
  release: F32,
  // The recent peaks of the recording, and of what's left after subtracting the whole prediction.
  pub readonly heard_peak: F32 = 0.0,
  pub readonly error_peak: F32 = 0.0,
  // The same without the microphone's offset, which would pass for a recording that's loud.
  heard_swing: F32 = 0.0,
  error_swing: F32 = 0.0,
} where 0.0 <= release <= 1.0

pub fn Limiter.new(sample_rate: SampleRate) -> Limiter {
  claim result.heard_peak == 0.0

  Limiter { release: F32(sinking_per_second / F64(sample_rate)) }
}

pub spec fn Limiter.has_heard_at_most(self, level: F32) -> Bool {
  claim if result { level <= 2.0 * level }

  0.0 <= @heard_peak <= level <= 1000.0
}

// Returns `error` as long as its peak is at most twice the recording's, and `heard` once it's three
// times, with or without the offset. The fade between them has no step, so that rounding can't tip
// it one way or the other.
pub inline fn Limiter.output(edit self, heard: F32, error: F32, offset: F32) -> F32 {
  claim every level: F32 {
    if (old self).has_heard_at_most(level) and heard.abs() <= level {
      @has_heard_at_most(level) and result.abs() <= 2.0 * level
    }
  }

  @heard_peak = @next_peak(@heard_peak, heard)
  @error_peak = @next_peak(@error_peak, error)
  @heard_swing = @next_peak(@heard_swing, heard - offset)
  @error_swing = @next_peak(@error_swing, error - offset)
  limit = 2.0 * @heard_peak
  prove every level: F32 {
    if 0.0 <= @heard_peak <= level <= 1000.0 { @heard_peak <= limit <= 2.0 * level }
  }

  if @error_peak <= limit and @error_swing <= 2.0 * @heard_swing { return error }
  ratio = max(@error_peak / @heard_peak, @error_swing / @heard_swing)
  mixed(heard, error, 3.0 - ratio, limit)
}

inline fn Limiter.next_peak(self, peak: F32, sample: F32) -> F32 {
  claim if result == result { sample.abs() <= result }
  claim if 0.0 <= peak <= 1000.0 and sample == sample { result <= peak or result == sample.abs() }

  larger(peak - peak.mul_add(@release, smallest_peak), sample.abs())
}

// The fade would keep to the limit by itself, but for rounding.
inline fn mixed(heard: F32, error: F32, share: F32, limit: F32) -> F32 {
  claim if heard.abs() <= limit { result.abs() <= limit }

  mix = share.mul_add(error - heard, heard)
  if share > 0.0 and not mix.is_nan() { mix.clamp(-limit, limit) } else { heard }
}

// A claim can't call a method that edits, so this makes the call on a copy.
pub fn Limiter.stepped(take self, heard: F32, error: F32, offset: F32) -> (Limiter, F32) {
  claim never panics

  output = @output(heard, error, offset)
  (self, output)
}
