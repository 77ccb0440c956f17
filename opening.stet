// Finds out, in the track's first seconds, whether its cleanest moments were really breaths.
//
// An opening may not leak like the song, as when the speaker wakes late or there's a tuning note.
// It then looks like a perfect breath, and the band's leak like singing. The probe takes many
// seconds to tell, and can't be hurried, since it may as well be the singer who has come in.
//
// So here's another filter for the probe's samples. It learns fast, but is held to a harder test:
// its weights have to predict the output some time after they've been set aside. A room stays the
// same, but a voice soon drifts out of step with the track.

import ./frame { Frame }
import ./rows { Row, WeightCount, add_scaled, dot, flush, lanes, shrink, smallest_gain }
import ./trust { steep_fade }

// Three for an opening, and two for the band. Only the time in which the track sounds is counted.
const seconds = 5.0

// The share of what it misses in a sample that it learns.
const learning_rate = 0.6

// Weights are tried in the third frame after they're set aside, and three frames are judged at
// once.
const wait = 3
const frames = 3

// The output is leak if less than this share of it is in doubt. That's about 0.03 for a late
// speaker, and over 0.25 for a mellow voice.
const leak_share = 0.15

// Breaths are then forgotten down to this many times the best ratio of those frames.
const headroom = 4.0

// A pure tone needn't drift, so output is in doubt as its impurity falls under this. That's 0 for a
// sine, about 0.4 with a few weak harmonics, and 1 to 2 for a band.
const least_impurity = 0.5

// Impurity is measured on samples this far apart, since all low notes look alike from closer up.
const spacing = 8

// Keeps divisors from zero.
const floor = 1e-20

// Sums over the frame so far.
type Sums {
  // The output's power, and that of what the oldest and the current weights didn't predict.
  output: F64 = floor,
  missed_by_oldest: F64 = floor,
  missed: F64 = floor,
  // In a sine, the sum of the samples on both sides of any one is a fixed multiple of it. These are
  // the powers of that sample and of that sum, and their product.
  middles: F64 = floor,
  sides: F64 = 0.0,
  products: F64 = 0.0,
}

fn Sums.doubt(self) -> F64 {
  impurity = (@sides - @products * @products / @middles) / @middles
  max(@missed_by_oldest / @output, 1.0 - impurity / least_impurity)
}

type Verdict { doubt: F64 = 1.0, ratio: F64 = 0.0 }

pub type Opening {
  pub readonly rows: Size,
  // The weights that each of the last frames began with, oldest first, and then the current ones.
  weights: List<Row>,
  samples: F64,
  samples_left: F64,
  // A ring of the last samples of output.
  recent: [F64; 2 * spacing] = [0.0; 2 * spacing],
  oldest: Size = 0,
  sums: Sums = Sums {},
  verdicts: [Verdict; frames] = [Verdict {}; frames],
} where weights.size == (wait + 1) * rows and oldest < 2 * spacing

pub fn Opening.new(samples_per_second: F64, size: WeightCount) -> Opening {
  rows = size / lanes
  samples = seconds * samples_per_second
  Opening {
    rows,
    weights: List.filled((wait + 1) * rows, [F32(0); lanes]),
    samples,
    samples_left: samples,
  }
}

pub fn Opening.restart(edit self) {
  @weights.fill([0.0; lanes])
  (@samples_left, @recent, @oldest) = (@samples, [0.0; 2 * spacing], 0)
  (@sums, @verdicts) = (Sums {}, [Verdict {}; frames])
}

pub inline fn Opening.is_over(self) -> Bool { @samples_left <= 0.0 }

// Predicts a sample of output, and learns from it as far as the track is `audible`, from 0 to 1.
pub inline fn Opening.learn(edit self, output: F64, energy: F64, window: [Row], audible: F64) {
  require window.size == @rows

  @samples_left -= audible
  missed_by_oldest = output - F64(dot(@weights[..@rows], window))
  edit current = @weights[wait * @rows..]
  missed = output - F64(dot(current, window))
  gain = flush(F32(learning_rate * audible * missed / (energy + floor)), smallest_gain)
  add_scaled(edit current, gain, window)

  middle = @recent[(@oldest + spacing) % (2 * spacing)]
  sides = output + replace(edit @recent[@oldest], output)
  @oldest = (@oldest + 1) % (2 * spacing)

  @sums.output += output * output
  @sums.missed_by_oldest += missed_by_oldest * missed_by_oldest
  @sums.missed += missed * missed
  @sums.middles += middle * middle
  @sums.sides += sides * sides
  @sums.products += middle * sides
}

// Takes a frame and the best cleanness so far, and returns the most that can be believed.
pub fn Opening.end_frame(edit self, frame: Frame, cleanest: F64) -> F64 {
  if @is_over() { return cleanest }

  // As in the probe, weights that do worse than none are dropped.
  sums = replace(edit @sums, Sums {})
  if sums.missed > sums.output {
    shrink(edit @weights[wait * @rows..], sums.missed / sums.output)
  }

  for at in 0..wait * @rows { @weights[at] = @weights[at + @rows] }
  for at in 1..frames { @verdicts[at - 1] = @verdicts[at] }
  @verdicts[frames - 1] = Verdict { doubt: sums.doubt(), ratio: frame.ratio() }

  doubt = @verdicts.sum(verdict => verdict.doubt) / F64(frames)
  var most = steep_fade(doubt / leak_share) * cleanest
  for verdict in @verdicts { most = max(most, headroom * verdict.ratio) }
  most
}
