// Holds the track back until the microphone can hear it, so that no weights are spent on the wait.

import ./tape { lookahead }

// Longer delays are left to the tape.
pub type ShortDelay = Int where 0 <= it < lookahead

pub type DelayLine {
  ring: [F32; lookahead] = [0.0; lookahead],
  delay: ShortDelay,
  oldest: Size = 0,
} where oldest < max(delay, 1)

pub fn DelayLine.new(delay: ShortDelay) -> DelayLine { DelayLine { delay } }

// Takes a sample, and returns the one from `delay` samples ago.
pub inline fn DelayLine.shift(edit self, sample: F32) -> F32 {
  if @delay == 0 { return sample }

  delayed = replace(edit @ring[@oldest], sample)
  @oldest = if @oldest + 1 == @delay { 0 } else { @oldest + 1 }
  delayed
}
