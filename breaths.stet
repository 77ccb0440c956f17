// Remembers the cleanest frame that still counts, which is taken to be the singer's breath.
//
// A frame's cleanness is its ratio of track to error, as far as `Stretch` can vouch for that, and
// without the `Background`.

import ./frame { Frame, frames_per_second }
import ./levels { singing_ratio }

// A breath is remembered for this long, whatever the probe finds. So if the room changes, it takes
// this long for fast learning to resume.
const memory_seconds = 8

// A frame is left out if its track is 30 dB under the recent peak, which sinks by 0.3 dB a second.
// Otherwise a long quiet passage would push the last real breath out of memory.
const faint_share = 1e-3
const peak_decay = 0.993

pub type Breaths {
  // The best frame of each second, in a ring. Zero means that there was none.
  seconds: [F64; memory_seconds] = [0.0; memory_seconds],
  position: Size = 0,
  // The best frame of any age. It fades in frames that are leak, but never below the ring's best.
  pub readonly cleanest: F64 = 0.0,
  track_peak: F64 = 0.0,
} where position < memory_seconds * frames_per_second

pub fn Breaths.new() -> Breaths { Breaths {} }

pub fn Breaths.forget_above(edit self, most: F64) {
  if most >= @cleanest { return }

  // A loud opening mustn't keep a soft band's frames from taking the place of what's forgotten.
  @track_peak *= most / @cleanest
  @cleanest = most
  for edit best in @seconds { best = min(best, most) }
}

// After this frame, only the `trusted` share of the cleanest one's cleanness is believed.
pub fn Breaths.add(edit self, frame: Frame, cleanness: F64, trusted: F64) {
  @track_peak = max(frame.track, peak_decay * @track_peak)
  if frame.track < faint_share * @track_peak { return }

  second = @position / frames_per_second
  if @position % frames_per_second == 0 { @seconds[second] = 0.0 }
  @seconds[second] = max(@seconds[second], cleanness)
  @position = (@position + 1) % (memory_seconds * frames_per_second)

  // The fade stops once a frame like this one is learned from, since going further would only let
  // singing in.
  @cleanest = max(trusted * @cleanest, min(@cleanest, frame.ratio() * singing_ratio / 3.0))
  for best in @seconds { @cleanest = max(@cleanest, best) }
}
