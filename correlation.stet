// Scores every lag by how well the whitened recording has lately matched the whitened track.
//
// Frames overlap by half, and the time from one to the next is a hop. The recording's frame and the
// track's from `n` hops ago give the lags within half a hop of `n` hops. Scores are real, so one
// transform works out two hops of them, which are called a part.
//
// A score says where to look, but not how strong an echo is. Whitening lifts a faint echo nearly as
// high as a loud one, and a drum scores higher than a note does between two hops.

import math { tau }
import ./fourier { ComplexRow, Fourier, RowCount }
import ./rows { flush, lanes, larger }

// Each part's scores are summed up in this many segments, of 10 to 20 ms.
const segments_per_part = 8

// A peak is at least this many times the root mean square of the scores within a frame of it. Noise
// gets to about 4, and so does a steady note, which has as many peaks as periods.
pub const least_sharpness: F32 = 5.0

// It's also at least this share of the highest of those. Anything lower is that one's reflection,
// or a note that fits a period sooner.
const least_share: F32 = 0.6

// Scores sink to zero without becoming subnormal.
const smallest_score: F32 = 1e-6

// The highest of its scores, of either sign, and the sum of their squares.
type Segment { height: F32 = 0.0, power: F32 = 0.0 }

pub type Correlation {
  pub readonly rows: RowCount,
  pub readonly last_lag: Size,
  pub readonly parts: Size,
  // A ring of the track's last frames, two for each part.
  history: List<ComplexRow>,
  newest: Size = 0,
  // For each part, the sum of the frames' products since its scores were brought up to date.
  products: List<ComplexRow>,
  // They start half a hop before a lag of 0, and go on for at least a frame after the last.
  scores: List<F32>,
  segments: List<Segment>,
  // Makes up for the frames' windows, which overlap less between two hops.
  boosts: List<F32>,
}
  where history.size == 2 * parts * rows and newest < 2 * parts and products.size == parts * rows,
    scores.size == parts * rows * lanes and segments.size == parts * segments_per_part,
    boosts.size == rows * lanes / 2 and last_lag + rows * lanes <= scores.size

pub fn Correlation.new(rows: RowCount, last_lag: Size) -> Correlation {
  claim result.rows == rows and result.last_lag == last_lag

  size = rows * lanes
  parts = (last_lag + size / 4) / size + 2
  Correlation {
    rows,
    last_lag,
    parts,
    history: List.filled(2 * parts * rows, ComplexRow {}),
    products: List.filled(parts * rows, ComplexRow {}),
    scores: List.filled(parts * size, F32(0)),
    segments: List.filled(parts * segments_per_part, Segment {}),
    boosts: List.filled_by(size / 2, i => F32(1.0 / overlap(F64(i - size / 4).abs() / F64(size)))),
  }
}

// The autocorrelation of a Hann window, at a share of its length.
fn overlap(shift: F64) -> F64 {
  (1.0 - shift) * (2.0 + (tau * shift).cos()) / 3.0 + (tau * shift).sin() / tau
}

// Takes the bins of the track's next frame.
pub fn Correlation.add_track(edit self, bins: [ComplexRow]) {
  require bins.size == @rows

  @newest = if @newest == 0 { 2 * @parts - 1 } else { @newest - 1 }
  @history[@newest * @rows..(@newest + 1) * @rows].copy_from(bins)
}

inline fn Correlation.frame_start(self, hops_ago: Size) -> Size {
  claim result + @rows <= @history.size

  (@newest + hops_ago) % (2 * @parts) * @rows
}

// Takes the bins of the recording's frame that goes with the track's newest, for one part.
pub simd fn Correlation.add_recording(edit self, part: Size, bins: [ComplexRow]) {
  require part < @parts, bins.size == @rows

  (sooner, later) = (@frame_start(2 * part), @frame_start(2 * part + 1))
  edit products = @products[part * @rows..(part + 1) * @rows]
  for r, heard in bins {
    // The later frame is multiplied by i, so its scores come out as the imaginary halves.
    var both = copy @history[sooner + r], conjugate = heard
    for k in 0..lanes { both.real[k] -= @history[later + r].imaginary[k] }
    for k in 0..lanes { both.imaginary[k] += @history[later + r].real[k] }
    for k in 0..lanes { conjugate.imaginary[k] = -heard.imaginary[k] }
    products[r] = products[r].plus(both.times(conjugate))
  }
}

// Multiplies a part's scores by `kept`, and adds the frames that have come since the last time.
pub simd fn Correlation.update(edit self, part: Size, kept: F32, fourier: Fourier) {
  require part < @parts, fourier.rows() == @rows

  (size, hop) = (@rows * lanes, @rows * lanes / 2)
  edit products = @products[part * @rows..(part + 1) * @rows]
  edit scores = @scores[part * size..(part + 1) * size]
  fourier.from_bins(edit products)
  for r in 0..@rows / 2 {
    row = products[(r + @rows - @rows / 4) % @rows]
    at = r * lanes
    add_scores(edit scores[at..at + lanes], kept, row.real, @boosts[at..at + lanes])
    add_scores(
      edit scores[hop + at..hop + at + lanes],
      kept,
      row.imaginary,
      @boosts[at..at + lanes],
    )
  }

  products.fill(ComplexRow {})
  length = size / segments_per_part
  for i in 0..segments_per_part {
    @segments[part * segments_per_part + i] = Segment.of(scores[i * length..(i + 1) * length])
  }
}

inline fn add_scores(edit scores: [F32], kept: F32, sums: [F32], boosts: [F32]) {
  require scores.size == lanes, sums.size == lanes, boosts.size == lanes

  var row = [F32(0); lanes]
  for k in 0..lanes {
    row[k] = flush(scores[k].mul_add(kept, sums[k] * boosts[k]), smallest_score)
  }

  for k in 0..lanes { scores[k] = row[k] }
}

inline fn Segment.of(scores: [F32]) -> Segment {
  var heights = [F32(0); lanes], powers = [F32(0); lanes]
  for r in 0..scores.size / lanes {
    row = scores[r * lanes..(r + 1) * lanes]
    for k in 0..lanes { heights[k] = larger(row[k].abs(), heights[k]) }
    for k in 0..lanes { powers[k] = row[k].mul_add(row[k], powers[k]) }
  }

  var height = F32(0)
  for each_height in heights { height = larger(each_height, height) }
  Segment { height, power: powers.sum() }
}

pub inline fn Correlation.segment_size(self) -> Size { @rows * lanes / segments_per_part }

inline fn Correlation.index(self, lag: Size) -> Size { lag + @rows * lanes / 4 }

pub fn Correlation.score(self, lag: Size) -> F32 {
  require lag <= @last_lag

  @scores[@index(lag)]
}

// The lag from `first` to `last` with the highest score, of either sign.
pub fn Correlation.highest(self, first: Size, last: Size) -> Size {
  require first <= last < @last_lag + @segment_size()

  claim first <= result <= last

  var best = first
  for lag in first..=last {
    if @scores[@index(lag)].abs() > @scores[@index(best)].abs() { best = lag }
  }

  best
}

// How far a lag's score stands out of those around it, or 0 if a higher one dwarfs it.
pub fn Correlation.sharpness(self, lag: Size) -> F32 {
  require lag <= @last_lag

  @sharpness_of(@score(lag).abs(), @index(lag) / @segment_size())
}

fn Correlation.sharpness_of(self, height: F32, segment: Size) -> F32 {
  var highest = F32(0), power = F32(0), count = F32(0)
  for i in max(segment - segments_per_part, 0)..min(
    segment + segments_per_part + 1,
    @segments.size,
  ) {
    highest = larger(@segments[i].height, highest)
    power += @segments[i].power
    count += F32(@segment_size())
  }

  if height > least_share * highest { height / (power / count).sqrt() } else { 0.0 }
}

// The peak in the segment that starts at this lag, if it has one up to the last lag.
pub fn Correlation.peak_from(self, start: Size) -> Size? {
  require start <= @last_lag

  claim if result is some(lag) { lag <= @last_lag }

  segment = @index(start) / @segment_size()
  if @sharpness_of(@segments[segment].height, segment) < least_sharpness { return none }
  lag = @highest(start, start + @segment_size() - 1)
  if lag <= @last_lag { lag } else { none }
}
