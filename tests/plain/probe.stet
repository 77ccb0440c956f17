// The plain version's test for a changed room. A second filter tries to predict the first one's
// error from the track, which it can do for a leak and not for a voice.

part of plain

type Probe {
  rate: Int,
  weights: List<F32>,
  total_worth: F64 = 0.0,
  // Each sample of the error, after 32 zeros, and what it missed of each in this frame.
  errors: List<F64> = List.filled(32, 0.0),
  misses: List<F64> = [],
  frames: List<ProbedFrame> = List.filled(3, ProbedFrame { power: 0.0, missed: 1.0, doubt: 1.0 }),
}

// The error's power, the share of it that was missed, and that with more added if it's one note.
type ProbedFrame { power: F64, missed: F64, doubt: F64 }

fn Probe.new(rate: Int, size: Size) -> Probe { Probe { rate, weights: List.filled(size, F32(0)) } }

// A sample's worth is compared with that of the two seconds before it.
fn Probe.learn(edit self, window: Window, error: F64, worth: F64) {
  miss = error - window.guess(@weights)
  @errors.push(error)
  @misses.push(miss)
  @total_worth += worth + 1e-20 - @total_worth * F64(stride(@rate)) / (2.0 * F64(@rate))
  share = worth / (worth + @total_worth / 300.0)
  window.nudge(edit @weights, share * miss / (window.energy + 1e-8))
}

fn Probe.end_frame(edit self) {
  power = power_of(@errors.last_items(@misses.size))
  missed = power_of(@misses) / power
  @frames.push(ProbedFrame {
    power,
    missed,
    doubt: missed + 1.2 * repeating(@errors, @misses.size),
  })

  shrink_if_worse_than_none(edit @weights, missed)
  @misses.clear()
}

// It's under 1 if the error is leak. That takes two frames in which little of it was missed. Less
// will do if it's under half the predicted leak, isn't one note, or has just dropped.
fn Probe.doubt(self, frame: Frame) -> F64 {
  missed = highest(@frames.last_items(2).map(probed => probed.missed))
  powers = @frames.last_items(7).map(probed => probed.power)
  drop = highest(powers) / powers[powers.size - 1]
  doubt = @frames.last_items(4).sum(probed => probed.doubt) / 4.0 / min(drop, 100.0).pow(0.03)
  louder = max(1.0, 2.0 * frame.error / frame.leak)
  min(missed / 0.15, doubt / 0.85 * louder)
}

// The largest share of the power of the last `count` samples that repeats after up to 32.
fn repeating(samples: [F64], count: Size) -> F64 {
  power = power_of(samples.last_items(count))
  var most = 0.0
  for period in 1..=32 {
    var sum = 0.0
    for i in samples.size - count..samples.size { sum += samples[i] * samples[i - period] }
    most = max(most, (sum / power).powi(2))
  }

  most
}

fn shrink_if_worse_than_none(edit weights: [F32], missed: F64) {
  if missed > 1.0 {
    for edit weight in weights { weight = F32(F64(weight) / missed) }
  }
}

// It's never zero, so it can be a divisor.
fn power_of(samples: [F64]) -> F64 { samples.sum(sample => sample * sample) + 1e-20 }

fn highest(values: [F64]) -> F64 { values.sorted()[values.size - 1] }
