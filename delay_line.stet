// Holds the track back until the microphone can hear it, so that no weights are spent on the wait.

pub type DelayLine { ring: List<F32>, oldest: Size = 0 } where oldest < max(ring.size, 1)

pub fn DelayLine.new(delay: Size) -> DelayLine { DelayLine { ring: List.filled(delay, F32(0)) } }

// Takes a sample, and returns the one from `delay` samples ago.
pub inline fn DelayLine.shift(edit self, sample: F32) -> F32 {
  if @ring.is_empty() { return sample }

  delayed = replace(edit @ring[@oldest], sample)
  @oldest = if @oldest + 1 == @ring.size { 0 } else { @oldest + 1 }
  delayed
}
