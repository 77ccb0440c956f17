// Says how far the cleanest frame is still believed, when the error may be a changed room's leak.
//
// There are two tests. After any change, the probe may predict nearly all of the error. After a
// small one it predicts less, which is enough if the error is well under the leak and isn't a note.

import ./frame { Frame }
import ./probe { Finding }

// A frame is leak if the probe leaves less than this share of its power. It leaves about 0.02 of a
// moved microphone's leak, at least 0.5 of a bright voice and 0.15 of a mellow one.
const leak_share = 0.15

// After a small change, a frame is also leak if the probe's doubt is under this. That's easier to
// get wrong, so it only goes for an error that has at most this share of the predicted leak's
// power.
const most_doubt = 0.85
const small_share = 0.5

// The share of the cleanest frame's cleanness that's still believed after this one.
pub fn trust_after(frame: Frame, finding: Finding) -> F64 {
  depth = frame.leak / frame.error
  any_change = finding.unexplained / leak_share
  small_change = finding.doubt / most_doubt / min(1.0, small_share * depth)
  steep_fade(min(any_change, small_change))
}

// It's 1 until a measure of singing falls under 1, and then soon 0. It has no step, so that
// rounding can't tip it one way or the other.
pub fn steep_fade(singing: F64) -> F64 { min(1.0, singing).powi(16) }
