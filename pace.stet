// Chooses how far to nudge the weights, so that the filter learns the room and not the singer.
//
// A voice is in tune with the track, so a filter that goes on learning will use the track to cancel
// it. But a singer has to breathe. `Breaths` keeps the cleanest frame so far, which shows how much
// leak is really left, and `Levels` takes an error that's far louder than that for singing.
//
// Or else the room has changed. Time can't tell which, since a phrase can last any time. So that
// frame is kept for eight seconds, and then until the `Probe` shows that the error comes from the
// track, by either of the tests in trust.stet: one for any change, and an easier one for a small
// change. At the start of the track, `Opening` has a harder test that needs no wait.
//
// The constants in all of these were tuned on synthesized songs: bright and dull, with loud and
// faint leaks.

import ./audio { SampleRate }
import ./background { Background }
import ./breaths { Breaths }
import ./frame { FrameSums, frames_per_second }
import ./levels { Levels }
import ./opening { Opening }
import ./probe { Probe }
import ./rows { Row, WeightCount }
import ./stretch { Stretch }
import ./trust { trust_after }

// What came of one sample. `error` has the whole `predicted` leak subtracted, and `output` is
// what the limiter made of it. Neither of those has the microphone's offset.
pub data Sample { predicted: F32, error: F32, output: F32 }

pub type Pace {
  levels: Levels,
  frame_size: Size,
  pub readonly frame_left: Size,
  sums: FrameSums,
  stretch: Stretch,
  background: Background = Background.new(),
  breaths: Breaths = Breaths.new(),
  probe: Probe,
  opening: Opening,
} where 0 < frame_left <= frame_size and opening.rows == probe.rows()

pub fn Pace.new(sample_rate: SampleRate, window_size: WeightCount) -> Pace {
  frame_size = sample_rate / frames_per_second
  probe = Probe.new(sample_rate, window_size)
  Pace {
    levels: Levels.new(sample_rate, window_size),
    frame_size,
    frame_left: frame_size,
    sums: FrameSums.new(window_size, probe.stride),
    stretch: Stretch.new(window_size, frame_size),
    opening: Opening.new(F64(sample_rate) / F64(probe.stride), window_size),
    probe,
  }
}

pub fn Pace.restart(edit self) {
  (@frame_left, @background, @breaths) = (@frame_size, Background.new(), Breaths.new())
  @levels.restart()
  @sums.restart()
  @stretch.restart()
  @probe.restart()
  @opening.restart()
}

pub fn Pace.rows(self) -> Size { @probe.rows() }

// Takes the next sample, and the filter's window and its energy, and returns the nudge's gain.
//
// The opening gets the output and not the error, or switching the microphone off would undo what's
// been learned.
pub inline fn Pace.gain(edit self, sample: Sample, energy: F32, window: [Row]) -> F32 {
  require window.size == @rows()

  gain = @uncounted_gain(sample, energy, window)
  @count(1)
  gain
}

// Like `gain`, for a run of up to `frame_left` samples, which the caller then has to `count`.
pub inline fn Pace.uncounted_gain(edit self, sample: Sample, energy: F32, window: [Row]) -> F32 {
  require window.size == @rows()

  claim @frame_left == old @frame_left
  claim every done in 0..@frame_left {
    identical(
      (old self).counted(done).stepped(sample, energy, window),
      (@counted(done + 1), result),
    )
  }

  Sample { predicted, error, output } = sample
  gain = @levels.gain(error, energy)
  @sums.add(error, @levels.floored(energy))
  @stretch.add(window)
  if @probe.is_due() {
    @sums.end_stride(predicted)
    @probe.learn(F64(error), F64(energy), window, @levels.worth(energy))
    if not @opening.is_over() {
      @opening.learn(F64(output), F64(energy), window, F64(@levels.audible(energy)))
    }
  }

  gain
}

pub inline fn Pace.count(edit self, samples: Size) {
  if samples < @frame_left { @frame_left -= samples } else { @end_frame() }
}

// A claim can't call a method that edits, so these two make the call on a copy.
pub fn Pace.stepped(take self, sample: Sample, energy: F32, window: [Row]) -> (Pace, F32) {
  require window.size == @rows()

  claim never panics
  claim terminates

  gain = @gain(sample, energy, window)
  (self, gain)
}

pub fn Pace.counted(take self, samples: Size) -> Pace {
  claim result.rows() == (old self).rows()
  claim never panics
  claim terminates

  @count(samples)
  self
}

fn Pace.end_frame(edit self) {
  frame = @sums.end_frame(@frame_size)
  @frame_left = @frame_size
  @background.add(frame)
  cleanness = @background.without_noise(@stretch.end_frame(frame))
  @breaths.forget_above(@opening.end_frame(frame, @breaths.cleanest))
  @breaths.add(frame, cleanness, trust_after(frame, @probe.end_frame()))
  @levels.compare_with(@breaths.cleanest)
}
