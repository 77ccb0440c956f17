// The plain version's filter for the track's first five seconds. If its weights still predict the
// output when they're three frames old, and that isn't a pure tone, then earlier clean frames
// weren't breaths.

part of plain

type Opening {
  rate: Int,
  weights: List<F32>,
  // The weights at the start of each frame.
  past: List<List<F32>>,
  // For how many of its samples the track could be heard.
  sounded: F64 = 0.0,
  // Each sample of output, after 16 zeros.
  outputs: List<F64> = List.filled(16, 0.0),
  // What the current and the old weights missed of each in this frame.
  misses: List<F64> = [],
  old_misses: List<F64> = [],
  frames: List<OpeningFrame> = List.filled(2, OpeningFrame { doubt: 1.0, ratio: 0.0 }),
}

// The share of the output that may not be leak, and the track's power over the error's.
type OpeningFrame { doubt: F64, ratio: F64 }

fn Opening.new(rate: Int, size: Size) -> Opening {
  weights = List.filled(size, F32(0))
  Opening { rate, weights, past: [weights] }
}

fn Opening.is_over(self) -> Bool { @sounded >= 5.0 * F64(@rate) / F64(stride(@rate)) }

fn Opening.learn(edit self, window: Window, output: F64) {
  miss = output - window.guess(@weights)
  @outputs.push(output)
  @misses.push(miss)
  @old_misses.push(output - window.guess(@past[max(0, @past.size - 3)]))
  @sounded += window.audible()
  window.nudge(edit @weights, 0.6 * window.audible() * miss / (window.energy + 1e-20))
}

fn Opening.end_frame(edit self, frame: Frame) {
  power = power_of(@outputs.last_items(@misses.size))
  doubt = max(power_of(@old_misses) / power, 1.0 - 2.0 * impurity(@outputs, @misses.size))
  @frames.push(OpeningFrame { doubt, ratio: frame.track / frame.error })
  shrink_if_worse_than_none(edit @weights, power_of(@misses) / power)
  @past.push(@weights)
  @misses.clear()
  @old_misses.clear()
}

// The cleanness that the cleanest frame may keep.
fn Opening.believed(self, cleanest: F64) -> F64 {
  last = @frames.last_items(3)
  doubt = last.sum(frame => frame.doubt) / 3.0
  best = highest(last.map(frame => frame.ratio))
  if doubt < 0.15 { max(4.0 * best, cleanest * (doubt / 0.15).powi(16)) } else { cleanest }
}

// How far the last `count` samples are from a sine, in which those that are 8 before and 8 after
// any one add up to a fixed multiple of it.
fn impurity(samples: [F64], count: Size) -> F64 {
  var middles = 1e-20, sides = 0.0, products = 0.0
  for i in samples.size - count..samples.size {
    (middle, both) = (samples[i - 8], samples[i - 16] + samples[i])
    middles += middle * middle
    sides += both * both
    products += middle * both
  }

  sides / middles - (products / middles).powi(2)
}
