// Chooses how far to nudge the weights, so that the filter learns the room and not the singer.
//
// A voice is in tune with the track, so a filter that goes on learning will use the track to cancel
// it. But a singer has to breathe. The cleanest moment so far shows how much leak is really left,
// and output that's far louder than that must be singing.
//
// Or else the room has changed. Time can't tell which, since a phrase can last any time. So that
// moment is kept in mind until a probe shows that the loud output comes from the track.
//
// The constants were tuned on synthesized songs: bright and dull, with loud and faint leaks.

import ./probe { Probe }
import ./rows { Row, WeightCount }

// The share of the error that a nudge removes when nobody is singing.
const learning_rate = 0.04

// Learning is at half speed when the output has this many times its cleanest power, beside the
// track's. Beyond that it slows by the square.
const singing_ratio = 45.0

// The output's power is added to the track's, this many times over. That limits a nudge even before
// the first breath has been heard.
const caution = 3.0

// A breath is remembered for this long, whatever the probe finds. So if the room changes, it takes
// this long for fast learning to resume.
const memory_seconds = 8

// A frame is leak if the probe leaves less than this share of its power. It leaves about 0.02 of a
// moved microphone's leak, at least 0.5 of a bright voice and 0.15 of a mellow one.
const leak_share = 0.15

// A frame has to fit inside a breath.
const frames_per_second = 10

// A frame is left out if its track is 30 dB under the recent peak, which sinks by 0.3 dB a second.
// Otherwise a long quiet passage would push the last real breath out of memory.
const faint_share = 1e-3
const peak_decay = 0.993

// Powers of -100 dB and -200 dB. They keep divisors from zero, and levels from becoming subnormal.
const track_floor = 1e-10
const output_floor = 1e-20

pub type SampleRate = Size where it >= 8000

// Sums of power over the frame so far.
type Frame { samples: Size = 0, track: F64 = 0.0, output: F64 = 0.0 }

pub type Pace {
  frame_size: Size,
  window_size: F64,
  attack: F64,
  release: F64,
  // The output's power over the last millisecond or so.
  output_power: F64 = 0.0,
  // Levels follow a power up at once, and down over about 10 ms.
  output_level: F64 = 0.0,
  track_level: F64 = 0.0,
  frame: Frame = Frame {},
  breaths: Breaths = Breaths {},
  probe: Probe,
}

pub fn Pace.new(sample_rate: SampleRate, window_size: WeightCount) -> Pace {
  Pace {
    frame_size: sample_rate / frames_per_second,
    window_size: F64(window_size),
    attack: 750.0 / F64(sample_rate),
    release: 1.0 - 96.0 / F64(sample_rate),
    probe: Probe.new(sample_rate, window_size),
  }
}

pub fn Pace.rows(self) -> Size { @probe.rows() }

// Takes the next sample of output, and the filter's window and its energy, and returns the gain for
// the nudge. Without the terms for singing, that's learning_rate * output / energy. Each sample
// waits for the last one's gain, so the steps from `output` to the result are kept few.
pub inline fn Pace.gain(edit self, output: F64, energy: F64, window: [Row]) -> F64 {
  require window.size == @rows()

  track_power = energy / @window_size + track_floor
  power = output.mul_add(output, output_floor)
  @output_power = @attack.mul_add(power, (1.0 - @attack) * @output_power)
  @output_level = larger(@output_power, @release * @output_level)
  @track_level = larger(track_power, @release * @track_level)

  singing = @output_level * (@breaths.cleanest / (singing_ratio * @track_level))
  slowdown = @output_level.mul_add(caution, track_power) * singing.mul_add(singing, 1.0)

  if @probe.is_due() {
    // The probe learns from what the filter passes over, and most from the cleanest of that.
    passed_over = singing * singing / singing.mul_add(singing, 1.0)
    @probe.learn(output, energy, window, worth: passed_over * track_power / @output_level)
  }

  @frame.track += track_power
  @frame.output += power
  if @frame.samples + 1 < @frame_size {
    @frame.samples += 1
  } else {
    @breaths.add(replace(edit @frame, Frame {}), @probe.end_frame())
  }

  output * (learning_rate / @window_size) / slowdown
}

// One instruction, where `max` takes four to allow for NaNs.
inline fn larger(a: F64, b: F64) -> F64 {
  if a > b { a } else { b }
}

// Remembers the cleanest frame that still counts. A frame's cleanness is its track's power over its
// output's.
type Breaths {
  // The best frame of each second, in a ring. Zero means that there was none.
  seconds: [F64; memory_seconds] = [0.0; memory_seconds],
  position: Size = 0,
  // The best frame of any age. It fades in frames that are leak, but never below the ring's best.
  cleanest: F64 = 0.0,
  track_peak: F64 = 0.0,
} where position < memory_seconds * frames_per_second

fn Breaths.add(edit self, frame: Frame, unexplained: F64) {
  @track_peak = max(frame.track, peak_decay * @track_peak)
  if frame.track < faint_share * @track_peak { return }

  cleanness = frame.track / frame.output
  second = @position / frames_per_second
  if @position % frames_per_second == 0 { @seconds[second] = 0.0 }
  @seconds[second] = max(@seconds[second], cleanness)
  @position = (@position + 1) % (memory_seconds * frames_per_second)

  // The fade is steep but has no step, so that rounding can't tip it one way or the other. It stops
  // once a frame like this one is learned from, since going further would only let singing in.
  fade = min(1.0, unexplained / leak_share).powi(16)
  @cleanest = max(fade * @cleanest, min(@cleanest, cleanness * singing_ratio / 3.0))
  for best in @seconds { @cleanest = max(@cleanest, best) }
}
