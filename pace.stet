// Chooses how far to nudge the weights, so that the filter learns the room and not the singer.
//
// A voice is in tune with the track, so a filter that goes on learning will use the track to cancel
// it. But a singer has to breathe. The cleanest moment so far shows how much leak is really left,
// and an error that's far louder than that must be singing.
//
// Or else the room has changed. Time can't tell which, since a phrase can last any time. So that
// moment is kept in mind until a probe shows that the loud error comes from the track. That takes
// eight seconds, except at the start of the track, which `Opening` looks after.
//
// The constants were tuned on synthesized songs: bright and dull, with loud and faint leaks.

import ./audio { SampleRate, least_track_power }
import ./background { Background }
import ./opening { Opening }
import ./probe { Finding, Probe }
import ./rows { Row, WeightCount, larger }
import ./stretch { Stretch }

// The share of the error that a nudge removes when nobody is singing.
const learning_rate = 0.04

// Learning is at half speed when the error has this many times its cleanest power, beside the
// track's. Beyond that it slows by the square.
const singing_ratio = 45.0

// The error's power is added to the track's, this many times over. That limits a nudge even before
// the first breath has been heard.
const caution = 3.0

// A breath is remembered for this long, whatever the probe finds. So if the room changes, it takes
// this long for fast learning to resume.
const memory_seconds = 8

// A frame is leak if the probe leaves less than this share of its power. It leaves about 0.02 of a
// moved microphone's leak, at least 0.5 of a bright voice and 0.15 of a mellow one.
const leak_share = 0.15

// After a small change, a frame is also leak if the probe's doubt is under this. That's easier to
// get wrong, so it only goes for an error that has at most this share of the predicted leak's
// power.
const most_doubt = 0.85
const small_share = 0.5

// A frame has to fit inside a breath.
const frames_per_second = 10

// A frame is left out if its track is 30 dB under the recent peak, which sinks by 0.3 dB a second.
// Otherwise a long quiet passage would push the last real breath out of memory.
const faint_share = 1e-3
const peak_decay = 0.993

// To the probe, a new leak is worth about 1, and a breath up to about this. Without a limit, a
// moment of near silence would outweigh all of the next minute, and a new leak would go unnoticed.
const most_worth = 1000.0

// Powers of -100 dB and -120 dB. They keep divisors from zero, and levels from becoming subnormal.
// The second is under any microphone's hiss, but keeps rounding from deciding how clean a frame is.
const track_floor = 1e-10
const error_floor = 1e-12

// Sums over the frame so far.
type Frame {
  // The window's energy.
  energy: F64 = 0.0,
  // The power of the error, and of its steps from one sample to the next.
  error: F64 = 0.0,
  treble: F64 = 0.0,
  // The prediction's power, at the probe's samples alone.
  leak: F64 = 0.0,
}

// What came of one sample. `error` has the whole `predicted` leak subtracted, and `output` is
// what the limiter made of it. Neither of those has the microphone's offset.
pub data Sample { predicted: F32, error: F32, output: F32 }

// All that each sample needs. It's in single precision, and scaled to save multiplications: the
// track's power is times the window's size, and the error's is over the attack.
type Levels {
  // The share of the error's power that's kept for the next sample, and of a level that's lost.
  kept: F32,
  release: F32,
  energy_floor: F32,
  // One over the window's energy at `least_track_power`.
  per_least_energy: F32,
  caution: F32,
  // Turns the ratio of the two levels into how much the error seems to be singing.
  alertness: F32 = 0.0,
  // The error's power over the last millisecond or so.
  error_power: F32 = 0.0,
  // Levels follow a power up at once, and down over about 10 ms.
  error: F32 = 0.0,
  track: F32 = 0.0,
  // The last few samples' part of the frame's sums.
  energy_sum: F32 = 0.0,
  error_sum: F32 = 0.0,
  treble_sum: F32 = 0.0,
  last_sample: F32 = 0.0,
}

// How far a window with this energy is learned from: 0 at the least power, and 1 from twice that.
inline fn Levels.audible(self, energy: F32) -> F32 {
  share = larger(energy.mul_add(@per_least_energy, -1.0), 0.0)
  if share < 1.0 { share } else { 1.0 }
}

// Each sample waits for the last one's gain, so the steps from `error` to the result are kept few.
inline fn Levels.gain(edit self, error: F32, energy: F32) -> F32 {
  track_power = energy + @energy_floor
  @error_power = error.mul_add(error, @error_power.mul_add(@kept, F32(error_floor)))
  @error = larger(@error_power, @error.mul_add(-@release, @error))
  @track = larger(track_power, @track.mul_add(-@release, @track))
  @energy_sum += track_power
  @error_sum = error.mul_add(error, @error_sum)
  step = error - replace(edit @last_sample, error)
  @treble_sum = step.mul_add(step, @treble_sum)

  // If this overflows, the gain is zero, as it should be.
  singing = @error * (@alertness / @track)
  @audible(energy) * error
    / (@error.mul_add(@caution, track_power) * singing.mul_add(singing, F32(1.0 / learning_rate)))
}

pub type Pace {
  levels: Levels,
  frame_size: Size,
  window_size: F64,
  attack: F64,
  pub readonly frame_left: Size,
  frame: Frame = Frame {},
  stretch: Stretch = Stretch.new(),
  background: Background = Background.new(),
  breaths: Breaths = Breaths {},
  probe: Probe,
  opening: Opening,
} where 0 < frame_left <= frame_size and opening.rows == probe.rows()

pub fn Pace.new(sample_rate: SampleRate, window_size: WeightCount) -> Pace {
  attack = 750.0 / F64(sample_rate)
  probe = Probe.new(sample_rate, window_size)
  Pace {
    levels: Levels {
      kept: F32(1.0 - attack),
      release: F32(96.0 / F64(sample_rate)),
      energy_floor: F32(track_floor * F64(window_size)),
      per_least_energy: F32(1.0 / (least_track_power * F64(window_size))),
      caution: F32(caution * attack * F64(window_size)),
    },
    frame_size: sample_rate / frames_per_second,
    frame_left: sample_rate / frames_per_second,
    window_size: F64(window_size),
    attack,
    opening: Opening.new(F64(sample_rate) / F64(probe.stride), window_size),
    probe,
  }
}

pub fn Pace.restart(edit self) {
  Levels { kept, release, energy_floor, per_least_energy, .. } = @levels
  @levels = Levels { kept, release, energy_floor, per_least_energy, caution: @levels.caution }
  (@frame_left, @frame) = (@frame_size, Frame {})
  (@stretch, @background, @breaths) = (Stretch.new(), Background.new(), Breaths {})
  @probe.restart()
  @opening.restart()
}

pub fn Pace.rows(self) -> Size { @probe.rows() }

// Takes the next sample, and the filter's window and its energy, and returns the gain for
// the nudge. Without the terms for singing, that's learning_rate * error / energy.
//
// Only the output can show up an opening, or switching the microphone off would undo what's
// been learned.
pub inline fn Pace.gain(edit self, sample: Sample, energy: F32, window: [Row]) -> F32 {
  require window.size == @rows()

  gain = @uncounted_gain(sample, energy, window)
  @count(1)
  gain
}

// Like `gain`, for a run of up to `frame_left` samples, which the caller then has to `count`.
pub inline fn Pace.uncounted_gain(edit self, sample: Sample, energy: F32, window: [Row]) -> F32 {
  require window.size == @rows()

  claim @frame_left == old @frame_left
  claim every done in 0..@frame_left {
    identical(
      (old self).counted(done).stepped(sample, energy, window),
      (@counted(done + 1), result),
    )
  }

  Sample { predicted, error, output } = sample
  gain = @levels.gain(error, energy)
  @stretch.add(window)
  if @probe.is_due() {
    @gather_sums()
    @frame.leak += F64(predicted) * F64(predicted)
    @probe.learn(F64(error), F64(energy), window, @worth(energy))
    if not @opening.is_over() {
      @opening.learn(F64(output), F64(energy), window, F64(@levels.audible(energy)))
    }
  }

  gain
}

pub inline fn Pace.count(edit self, samples: Size) {
  if samples < @frame_left { @frame_left -= samples } else { @end_frame() }
}

// A claim can't call a method that edits, so these two make the call on a copy.
pub fn Pace.stepped(take self, sample: Sample, energy: F32, window: [Row]) -> (Pace, F32) {
  require window.size == @rows()

  claim never panics
  claim terminates

  gain = @gain(sample, energy, window)
  (self, gain)
}

pub fn Pace.counted(take self, samples: Size) -> Pace {
  claim result.rows() == (old self).rows()
  claim never panics
  claim terminates

  @count(samples)
  self
}

// The probe learns from what the filter passes over, and most from the cleanest of that.
inline fn Pace.worth(self, energy: F32) -> F64 {
  level = F64(@levels.error)
  singing = level * F64(@levels.alertness / @levels.track)
  squared = singing * singing
  worth = squared * F64(energy + @levels.energy_floor)
    / ((squared + 1.0 / learning_rate) * (level * (@attack * @window_size)))
  if worth < most_worth { worth } else { most_worth }
}

// Single precision is too coarse to sum a whole frame in.
inline fn Pace.gather_sums(edit self) {
  @frame.energy += F64(replace(edit @levels.energy_sum, 0.0))
  @frame.error += F64(replace(edit @levels.error_sum, 0.0))
  @frame.treble += F64(replace(edit @levels.treble_sum, 0.0))
}

fn Pace.end_frame(edit self) {
  @gather_sums()
  frame = replace(edit @frame, Frame {})
  @frame_left = @frame_size
  (track, error) = (frame.energy / @window_size, frame.error + error_floor * F64(@frame_size))
  leak = frame.leak * F64(@probe.stride)
  @background.add(track, leak, frame.treble + error_floor * F64(@frame_size))
  cleanness =
    @background.without_noise(@stretch.end_frame(track, error, @window_size / F64(@frame_size)))
  @breaths.forget_above(@opening.end_frame(track / error, @breaths.cleanest))
  @breaths.add(track, error, cleanness, trust(@probe.end_frame(), leak / error))

  scale = @attack * @window_size / learning_rate.sqrt()
  @levels.alertness = F32(@breaths.cleanest / singing_ratio * scale)
}

// The share of the cleanest frame's cleanness that's still believed, after a frame whose error is
// `depth` times under the predicted leak. The fade is steep but has no step, so that rounding can't
// tip it one way or the other.
fn trust(finding: Finding, depth: F64) -> F64 {
  any_change = finding.unexplained / leak_share
  small_change = finding.doubt / most_doubt / min(1.0, small_share * depth)
  min(1.0, min(any_change, small_change)).powi(16)
}

// Remembers the cleanest frame that still counts. A frame's cleanness is its track's power over its
// error's, as far as `Stretch` can vouch for that, and without the `Background`.
type Breaths {
  // The best frame of each second, in a ring. Zero means that there was none.
  seconds: [F64; memory_seconds] = [0.0; memory_seconds],
  position: Size = 0,
  // The best frame of any age. It fades in frames that are leak, but never below the ring's best.
  cleanest: F64 = 0.0,
  track_peak: F64 = 0.0,
} where position < memory_seconds * frames_per_second

fn Breaths.forget_above(edit self, most: F64) {
  if most >= @cleanest { return }

  // A loud opening mustn't keep a soft band's frames from taking the place of what's forgotten.
  @track_peak *= most / @cleanest
  @cleanest = most
  for edit best in @seconds { best = min(best, most) }
}

fn Breaths.add(edit self, track: F64, error: F64, cleanness: F64, trusted: F64) {
  @track_peak = max(track, peak_decay * @track_peak)
  if track < faint_share * @track_peak { return }

  second = @position / frames_per_second
  if @position % frames_per_second == 0 { @seconds[second] = 0.0 }
  @seconds[second] = max(@seconds[second], cleanness)
  @position = (@position + 1) % (memory_seconds * frames_per_second)

  // The fade stops once a frame like this one is learned from, since going further would only let
  // singing in.
  @cleanest = max(trusted * @cleanest, min(@cleanest, track / error * singing_ratio / 3.0))
  for best in @seconds { @cleanest = max(@cleanest, best) }
}
