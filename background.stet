// Keeps steady background noise from passing for leak that's still to be learned.
//
// What's left of a leak comes and goes with the drums, so the filter learns from an error that's
// far louder than the cleanest frame's. If that frame is nearly all noise, such an error is as loud
// as the whole leak, and the first moment of each sung note undoes what was learned. So a frame's
// cleanness leaves out as much of the error as is steady.

import ./frame { Frame }

// How much the error wavers is measured over this many frames. All of it is counted once the
// loudest and the quietest of them differ by about this share.
const frames = 4
const most_wavering = 0.5

// This share of the error is always counted, so that the noise itself doesn't pass for singing.
const least_share = 0.05

// The error isn't made out to be more than this many times under the leak. That's enough to keep a
// voice from being learned, and more would only keep out the drums.
const enough_depth = 450.0

// A voice can be steady too, so it's only noise if it's at least this many times under the leak.
const least_depth = 2.0

// The leak's level beside the track's is taken over about a second.
const kept = 0.9

// Keeps that level from becoming subnormal.
const floor = 1e-20

pub type Background {
  // The last frames' treble, oldest first.
  trebles: [F64; frames] = [0.0; frames],
  track: F64 = 0.0,
  leak: F64 = 0.0,
}

pub fn Background.new() -> Background { Background {} }

// A frame is too short for a rumble to seem steady, but its treble is, and that of drums isn't.
pub fn Background.add(edit self, frame: Frame) {
  for at in 1..frames { @trebles[at - 1] = @trebles[at] }
  @trebles[frames - 1] = frame.treble
  @track = kept * @track + frame.track
  @leak = kept * @leak + frame.leak + floor
}

// The last frame's cleanness, which is its ratio of track to error without the noise.
pub fn Background.without_noise(self, ratio: F64) -> F64 {
  last = @trebles[frames - 1]
  var lowest = last, highest = last
  for treble in @trebles {
    (lowest, highest) = (min(lowest, treble), max(highest, treble))
  }

  counted = least_share + ((highest - lowest) / last / most_wavering).powi(2)

  // These have no step, so that rounding can't tip them one way or the other.
  depth = ratio * @leak / @track
  most = min(enough_depth / depth, (depth / least_depth).powi(2))
  ratio * max(1.0, min(1.0 / counted, most))
}
