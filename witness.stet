// Measures the echo at one lag, from frames of the track that are taken at exactly that lag.
//
// It's a least-squares fit, which trusts a bin the more, the quieter the recording is there beside
// the track. A voice only ever adds to a recording, but a quiet bin proves that an echo is missing.

import ./rows { lanes }
import ./spectrum { Spectrum }

// A frame's vote is how far it matches, in standard deviations of chance. With this limit, a click
// or a note that happens to start with the track's can't outvote the frames around it.
const most_vote: F32 = 4.0

pub type Witness {
  pub readonly lag: Size,
  // The frames in which both the track and the recording could be heard.
  pub readonly frames: F32 = 0.0,
  pub readonly votes: F32 = 0.0,
  // What those frames have added to the lag's score.
  pub readonly score: F32 = 0.0,
  // The score of an echo with a gain of 1.
  full_score: F32 = 0.0,
  // The score with each bin weighted as it is in `full_score`.
  weighted_score: F32 = 0.0,
}

pub fn Witness.new(lag: Size) -> Witness { Witness { lag } }

// Takes a frame of the recording, and the track's from `lag` samples before. Bins under `lowest`
// are left out, since small speakers can't play them.
pub simd fn Witness.hear(edit self, heard: Spectrum, played: Spectrum, lowest: Size) {
  require heard.bins.size == played.bins.size

  var score = [F32(0); lanes], variance = [F32(0); lanes]
  var full = [F32(0); lanes], weighted = [F32(0); lanes]
  for r, row in heard.bins {
    (products, power) = (row.dot(played.bins[r]), played.bins[r].dot(played.bins[r]))
    heard_power = row.dot(row)
    first_lane = if r < lowest { 1 } else { 0 }
    var counted = [F32(0); lanes], weight = [F32(0); lanes]
    for k in 0..lanes {
      counted[k] = if k >= first_lane { 1.0 } else { 0.0 }
    }

    for k in 0..lanes {
      weight[k] = counted[k] * played.levels[r][k] / heard.levels[r][k]
    }

    for k in 0..lanes { score[k] = counted[k].mul_add(products[k], score[k]) }
    for k in 0..lanes { full[k] = weight[k].mul_add(power[k], full[k]) }
    for k in 0..lanes { weighted[k] = weight[k].mul_add(products[k], weighted[k]) }
    for k in 0..lanes {
      variance[k] = (counted[k] * power[k]).mul_add(heard_power[k], variance[k])
    }
  }

  // The window ties each bin to its neighbors, which doubles the variance that chance gives.
  chance = (2.0 * total(variance)).sqrt()
  if chance == 0.0 { return }
  @frames += 1.0
  @votes += min(total(score).abs() / chance, most_vote)
  @score += total(score)
  @full_score += total(full)
  @weighted_score += total(weighted)
}

// The second half of the lanes has the negative frequencies, which mirror the first.
inline fn total(sums: [F32; lanes]) -> F32 { 2.0 * sums[..lanes / 2].sum() }

// The echo's gain, without its sign.
pub fn Witness.strength(self) -> F32 {
  if @frames == 0.0 { 0.0 } else { @score.abs() / @full_score }
}

// About 1 if all of the track is in the recording, and 0 if some is plainly missing, as when a
// voice is in step with just one of its notes, or its chords repeat and its drums don't.
pub fn Witness.completeness(self) -> F32 {
  if @frames == 0.0 { return 0.0 }
  (if @score < 0.0 { -@weighted_score } else { @weighted_score }) / @full_score
}
