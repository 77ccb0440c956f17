// How fast the plain version learns. It slows down while the error is far louder, beside the track,
// than it was in the cleanest tenth of a second.

part of plain

type Pace {
  rate: Int,
  // The error's power over about a millisecond.
  error_power: F64 = 0.0,
  // Levels follow a power up at once, and down over about 10 ms.
  error_level: F64 = 0.0,
  track_level: F64 = 0.0,
  last_error: F64 = 0.0,
  samples: Int = 0,
  frame: Frame = Frame {},
  frames: List<Frame> = [],
  stretch: Stretch = Stretch {},
  breaths: Breaths = Breaths {},
  probe: Probe,
  opening: Opening,
}

fn Pace.new(rate: Int, size: Size) -> Pace {
  Pace { rate, probe: Probe(rate, size), opening: Opening(rate, size) }
}

// The probe and the opening take one sample in this many.
fn stride(rate: Int) -> Int { rate / 3000 }

// Takes a sample, and returns what its error is multiplied by to nudge the weights.
fn Pace.step(edit self, window: Window, error: F64, output: F64) -> F64 {
  kept = 1.0 - 96.0 / F64(@rate)
  @error_power += (error * error + 1e-12 - @error_power) * 750.0 / F64(@rate)
  @error_level = max(@error_power, @error_level * kept)
  @track_level = max(window.power(), @track_level * kept)
  singing = (@error_level / @track_level * @breaths.cleanest / 45.0).powi(2)

  @samples += 1
  if @samples % stride(@rate) == 0 {
    // The probe learns from what the filter passes over, and most from the cleanest of that.
    worth = min(singing / (1.0 + singing) * window.power() / @error_level, 1000.0)
    @probe.learn(window, error, worth)
    if not @opening.is_over() { @opening.learn(window, output) }
    @frame.leak += F64(stride(@rate)) * window.prediction.powi(2)
  }

  @frame.add(window, error, @last_error)
  @last_error = error
  @stretch.add(window, error)
  if @frame.size == @rate / 10 { @end_frame(window.samples.size) }

  share = 0.04 / (1.0 + singing) * window.audible()
  share / (F64(window.samples.size) * (window.power() + 3.0 * @error_level))
}

fn Pace.end_frame(edit self, window_size: Size) {
  frame = replace(edit @frame, Frame {})
  @frames.push(frame)
  @probe.end_frame()
  ratio = @stretch.end_frame(longest: window_size + frame.size)
  if not @opening.is_over() {
    @opening.end_frame(frame)
    @breaths.forget_above(@opening.believed(@breaths.cleanest))
  }

  @breaths.add(frame, ratio * quieting(@frames, ratio), @probe.doubt(frame))
}

// Sums of power over a tenth of a second. The treble is the error's steps from one sample to the
// next, and the leak is the predicted one.
type Frame { size: Int = 0, track: F64 = 0.0, error: F64 = 0.0, treble: F64 = 0.0, leak: F64 = 0.0 }

fn Frame.add(edit self, window: Window, error: F64, last_error: F64) {
  @size += 1
  @track += window.power()
  @error += error * error + 1e-12
  @treble += (error - last_error).powi(2) + 1e-12
}

// Frames are judged together until the track has been about as loud all over the window.
type Stretch {
  size: Int = 0,
  track: F64 = 0.0,
  error: F64 = 0.0,
  // The track's power at both ends of each sixteenth of the window.
  by_place: [F64; 32] = [0.0; 32],
}

fn Stretch.add(edit self, window: Window, error: F64) {
  @size += 1
  @track += window.power()
  @error += error * error + 1e-12
  sixteenth = window.samples.size / 16
  for k in 0..16 {
    @by_place[2 * k] += F64(window.samples[k * sixteenth]).powi(2)
    @by_place[2 * k + 1] += F64(window.samples[(k + 1) * sixteenth - 1]).powi(2)
  }
}

// Returns the track's power over the error's. A stretch also ends once it has `longest` samples.
fn Stretch.end_frame(edit self, longest: Int) -> F64 {
  most = 4.0 * @by_place.sorted()[0]
  ratio = min(@track, most) / @error
  if @track <= most or @size >= longest { self = Stretch {} }
  ratio
}

// How many times cleaner the last frame would be without steady noise, which is an error that's
// well under the leak, with the same treble in four frames. It's never made out to be 450 times
// under.
fn quieting(frames: [Frame], ratio: F64) -> F64 {
  var track = 0.0, leak = 0.0
  for frame in frames {
    (track, leak) = (0.9 * track + frame.track, 0.9 * leak + frame.leak + 1e-20)
  }

  trebles = (List.filled(3, 0.0) + frames.map(frame => frame.treble)).last_items(4).sorted()
  wavering = (trebles[3] - trebles[0]) / frames[frames.size - 1].treble
  depth = ratio * leak / track
  steadiness = 1.0 / (0.05 + 4.0 * wavering * wavering)
  max(1.0, min(steadiness, min(450.0 / depth, depth * depth / 4.0)))
}

type Breaths {
  // The cleanness of each frame whose track was within 30 dB of its recent peak.
  frames: List<F64> = [],
  cleanest: F64 = 0.0,
  track_peak: F64 = 0.0,
}

fn Breaths.forget_above(edit self, most: F64) {
  if most >= @cleanest { return }
  @track_peak *= most / @cleanest
  @cleanest = most
  @frames = @frames.map(cleanness => min(cleanness, most))
}

fn Breaths.add(edit self, frame: Frame, cleanness: F64, doubt: F64) {
  @track_peak = max(frame.track, @track_peak * 0.993)
  if frame.track < @track_peak / 1000.0 { return }
  @frames.push(cleanness)

  // The cleanest frame is forgotten only as far as the error is leak, and until that's learned
  // from.
  enough = 15.0 * frame.track / frame.error
  if doubt < 1.0 and @cleanest > enough { @cleanest = max(enough, @cleanest * doubt.powi(16)) }

  // The best of that, the current second's frames and the seven whole seconds before it.
  for recent in @frames[max(0, (@frames.size - 1) / 10 - 7) * 10..] {
    @cleanest = max(@cleanest, recent)
  }
}
