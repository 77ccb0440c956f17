// Measures the ratio of track to error, counting only the track that must have been heard by now.
//
// A sound stays in the window for `weights` samples, and its echo may come at any one of them. So
// a frame can have a sound but not its echo, and seem spotless though nothing has been learned.
// Such a frame is joined with the next ones, until about as much track has gone by at every lag.

import ./frame { Frame }
import ./rows { Row, lanes }

// A stretch counts for at most this many times the track that went by at its quietest lag.
const leeway = 4.0

pub type Stretch {
  frames_per_window: F64,
  // Sums of the track's power at 32 lags, which are spread from one end of the window to the other.
  by_lag: [Row; 2] = [[0.0; lanes]; 2],
  // Sums of power over its whole frames. The track's is the mean of all lags.
  track: F64 = 0.0,
  error: F64 = 0.0,
  frames: F64 = 0.0,
}

pub fn Stretch.new(window_size: Size, frame_size: Size) -> Stretch {
  Stretch { frames_per_window: F64(window_size) / F64(frame_size) }
}

pub fn Stretch.restart(edit self) { self = Stretch { frames_per_window: @frames_per_window } }

// Counts a sample.
pub inline fn Stretch.add(edit self, window: [Row]) {
  require window.size > 0

  for end in 0..2 {
    samples = window[end * (window.size - 1)]
    var sums = @by_lag[end]
    for k in 0..lanes { sums[k] = samples[k].mul_add(samples[k], sums[k]) }
    @by_lag[end] = sums
  }
}

// Counts a frame, and returns the ratio of the stretch so far.
pub fn Stretch.end_frame(edit self, frame: Frame) -> F64 {
  @track += frame.track
  @error += frame.error
  @frames += 1.0

  var least = F32.infinity()
  for sums in @by_lag {
    for sum in sums { least = min(least, sum) }
  }

  most = leeway * F64(least)
  ratio = min(@track, most) / @error

  // Waiting any longer would only put off the next breath, as after a drop in the track's level.
  if @track <= most or @frames >= @frames_per_window + 1.0 { @restart() }
  ratio
}
