// Sums the powers of each tenth of a second, which is the unit that breaths are judged in.

// A frame has to fit inside a breath.
pub const frames_per_second = 10

// A power of -120 dB, which keeps divisors from zero, and levels from becoming subnormal. It's
// under any microphone's hiss, but keeps rounding from deciding how clean a frame is.
pub const error_floor = 1e-12

// A whole frame's sums of power.
pub data Frame {
  // The mean of all lags in the window.
  track: F64,
  error: F64,
  // That of the error's steps from one sample to the next.
  treble: F64,
  // That of the prediction.
  leak: F64,
}

// The track's power over the error's, as it was measured. It's high in a breath.
pub fn Frame.ratio(self) -> F64 { @track / @error }

pub type FrameSums {
  window_size: F64,
  // The prediction is only counted at one sample in this many.
  stride: F64,
  // The last few samples' part of the sums. Single precision is too coarse for a whole frame.
  recent_energy: F32 = 0.0,
  recent_error: F32 = 0.0,
  recent_treble: F32 = 0.0,
  last_error: F32 = 0.0,
  energy: F64 = 0.0,
  error: F64 = 0.0,
  treble: F64 = 0.0,
  leak: F64 = 0.0,
}

pub fn FrameSums.new(window_size: Size, stride: Size) -> FrameSums {
  FrameSums { window_size: F64(window_size), stride: F64(stride) }
}

pub fn FrameSums.restart(edit self) {
  self = FrameSums { window_size: @window_size, stride: @stride }
}

// Counts a sample of the error, and the window's energy.
pub inline fn FrameSums.add(edit self, error: F32, energy: F32) {
  @recent_energy += energy
  @recent_error = error.mul_add(error, @recent_error)
  step = error - replace(edit @last_error, error)
  @recent_treble = step.mul_add(step, @recent_treble)
}

// Takes the prediction at the last sample of a stride.
pub inline fn FrameSums.end_stride(edit self, predicted: F32) {
  @gather()
  @leak += F64(predicted) * F64(predicted)
}

inline fn FrameSums.gather(edit self) {
  @energy += F64(replace(edit @recent_energy, 0.0))
  @error += F64(replace(edit @recent_error, 0.0))
  @treble += F64(replace(edit @recent_treble, 0.0))
}

// Ends a frame of `size` samples.
pub fn FrameSums.end_frame(edit self, size: Size) -> Frame {
  @gather()
  Frame {
    track: replace(edit @energy, 0.0) / @window_size,
    error: replace(edit @error, 0.0) + error_floor * F64(size),
    treble: replace(edit @treble, 0.0) + error_floor * F64(size),
    leak: replace(edit @leak, 0.0) * @stride,
  }
}
