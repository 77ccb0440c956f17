// Measures the echo at one lag, from frames of the track that are taken at exactly that lag.
//
// It's a least-squares fit, which trusts a bin the more, the quieter the recording is there beside
// the track. A voice only ever adds to a recording, but a quiet bin proves that an echo is missing.
//
// Or else the speaker or the microphone can't pass that frequency. So each band has its own fit.

import ./band { Band, Completeness, Edges }
import ./rows { Row, lanes }
import ./spectrum { Spectrum }

// A frame's vote is how far it matches, in standard deviations of chance. With this limit, a click
// or a note that happens to start with the track's can't outvote the frames around it.
const most_vote: F32 = 4.0

// Sums over a band's bins.
type Fit {
  score: F32 = 0.0,
  // The score of an echo with a gain of 1.
  full_score: F32 = 0.0,
  // The score with each bin weighted as it is in `full_score`.
  weighted_score: F32 = 0.0,
}

// A frame's part of those sums, lane by lane, and the variance of its score.
type Terms {
  score: Row = [0.0; lanes],
  full: Row = [0.0; lanes],
  weighted: Row = [0.0; lanes],
  variance: Row = [0.0; lanes],
}

pub type Witness {
  pub readonly lag: Size,
  // The frames in which both the track and the recording could be heard.
  pub readonly frames: F32 = 0.0,
  pub readonly votes: F32 = 0.0,
  wide: Fit = Fit {},
  narrow: Fit = Fit {},
}

pub fn Witness.new(lag: Size) -> Witness { Witness { lag } }

// Takes a frame of the recording, and the track's from `lag` samples before.
pub simd fn Witness.hear(edit self, heard: Spectrum, played: Spectrum, edges: Edges) {
  require heard.bins.size == played.bins.size

  var wide = Terms {}, narrow = Terms {}, lane_starts = [F32(0); lanes]
  for k in 0..lanes { lane_starts[k] = F32(k) * F32(heard.bins.size) }
  for r, row in heard.bins {
    (products, power) = (row.dot(played.bins[r]), played.bins[r].dot(played.bins[r]))
    heard_power = row.dot(row)
    var terms = Terms { score: products }, weight = [F32(0); lanes]
    for k in 0..lanes { weight[k] = played.levels[r][k] / heard.levels[r][k] }
    for k in 0..lanes { terms.full[k] = weight[k] * power[k] }
    for k in 0..lanes { terms.weighted[k] = weight[k] * products[k] }
    for k in 0..lanes { terms.variance[k] = power[k] * heard_power[k] }

    (from, to) = (F32(edges.bass_end - r), F32(edges.treble_start - r))
    wide.add(terms, between(lane_starts, from, F32.infinity()))
    narrow.add(terms, between(lane_starts, from, to))
  }

  // The window ties each bin to its neighbors, which doubles the variance that chance gives.
  chance = (2.0 * total(wide.variance)).sqrt()
  if chance == 0.0 { return }
  @frames += 1.0
  @votes += min(total(wide.score).abs() / chance, most_vote)
  @wide.add(wide)
  @narrow.add(narrow)
}

// 1 in each lane that's at least `from` and under `to`, and 0 in the others.
inline fn between(row: Row, from: F32, to: F32) -> Row {
  var counted = [F32(0); lanes]
  for k in 0..lanes {
    counted[k] = if from <= row[k] < to { 1.0 } else { 0.0 }
  }

  counted
}

inline fn Terms.add(edit self, terms: Terms, counted: Row) {
  for k in 0..lanes { @score[k] = counted[k].mul_add(terms.score[k], @score[k]) }
  for k in 0..lanes { @full[k] = counted[k].mul_add(terms.full[k], @full[k]) }
  for k in 0..lanes {
    @weighted[k] = counted[k].mul_add(terms.weighted[k], @weighted[k])
  }

  for k in 0..lanes {
    @variance[k] = counted[k].mul_add(terms.variance[k], @variance[k])
  }
}

inline fn Fit.add(edit self, terms: Terms) {
  @score += total(terms.score)
  @full_score += total(terms.full)
  @weighted_score += total(terms.weighted)
}

// The second half of the lanes has the negative frequencies, which mirror the first.
inline fn total(sums: Row) -> F32 { 2.0 * sums[..lanes / 2].sum() }

fn Fit.strength(self) -> F32 {
  if @full_score == 0.0 { 0.0 } else { @score.abs() / @full_score }
}

fn Fit.completeness(self) -> F32 {
  if @full_score == 0.0 { return 0.0 }
  (if @score < 0.0 { -@weighted_score } else { @weighted_score }) / @full_score
}

// What its frames have added to the lag's score.
pub fn Witness.score(self) -> F32 { @wide.score }

// The echo's gain, without its sign.
pub fn Witness.strength(self, band: Band) -> F32 {
  match band {
    :wide => @wide.strength()
    :narrow => @narrow.strength()
  }
}

pub fn Witness.completeness(self) -> Completeness {
  Completeness.discounted(@wide.completeness(), @narrow.completeness())
}
