// The remover at a given delay, written to be read and not to be fast, for tests to compare with.
// It takes the whole recording at once, and sums in order. It shares no code or constants with the
// package, or one slip would change both.
//
// This file has the normalized least-mean-squares filter, and the parts choose how fast it learns.

part opening, pace, probe

pub fn clean(microphone: [F32], track: [F32], rate: Int, delay: Size, size: Size) -> List<F32> {
  run(microphone, track, rate, delay, size).output
}

// `unfaded` is what the output would be if the whole prediction were always subtracted.
pub data Run { output: List<F32>, unfaded: List<F32> }

// A `guide` is another version's output. If there is one, how fast to learn is judged from that, so
// that the two can't drift apart by choosing differently. The weights and the output are still this
// version's own.
pub fn run(
  microphone: [F32],
  track: [F32],
  rate: Int,
  delay: Size,
  size: Size,
  guide: [F32] = [],
) -> Run {
  // The track with silence before it, so that the window at `now` is input[now..now + size].
  input = List.filled(delay + size - 1, F32(0)) + track
  var output = copy microphone, unfaded = copy microphone
  var weights = List.filled(size, F32(0)), pace = Pace(rate, size)
  var offset = Offset { rate }, limiter = Limiter { rate }
  for now, heard in microphone {
    is_muted = now >= 31 and is_silent(microphone[now - 31..now + 1])
    if is_muted or is_silent(track[..now + 1].last_items(delay + size)) { continue }

    window = Window(input[now..now + size], weights)
    error = F64(heard) - window.prediction
    level = offset.level(heard)
    share = limiter.share(F64(heard), error, level)
    unfaded[now] = F32(error)
    output[now] = F32(F64(heard) - share * window.prediction)

    // A guide doesn't show its whole error while its prediction is faded.
    judged_error = if guide.is_empty() or share < 1.0 { error } else { F64(guide[now]) }
    judged_output = F64(if guide.is_empty() { output[now] } else { guide[now] })

    // Nothing is learned or judged from the offset.
    step = pace.step(window, judged_error - level, judged_output - level)
    window.nudge(edit weights, step * (error - level))
    offset.add(heard, judged_output)
  }

  Run { output, unfaded }
}

fn is_silent(audio: [F32]) -> Bool { audio.find_last_where(x => x != 0.0) is none }

// The samples of the track that can be heard at one moment, the sum of their squares, and the leak
// that the filter predicts from them.
type Window { samples: [F32], energy: F64, prediction: F64 }

fn Window.new(samples: [F32], weights: [F32]) -> Window {
  from samples

  var prediction = F32(0), energy = 0.0
  for i, sample in samples {
    prediction += weights[i] * sample
    energy += F64(sample) * F64(sample)
  }

  Window { samples, energy, prediction: F64(prediction) }
}

// What another filter's weights predict.
fn Window.guess(self, weights: [F32]) -> F64 {
  var sum = F32(0)
  for i, sample in @samples { sum += weights[i] * sample }
  F64(sum)
}

fn Window.nudge(self, edit weights: [F32], gain: F64) {
  for i, sample in @samples { weights[i] = F32(gain).mul_add(sample, weights[i]) }
}

fn Window.power(self) -> F64 { @energy / F64(@samples.size) + 1e-10 }

// From 0 for a track at -63 dB or less, to 1 at -60 dB or more.
fn Window.audible(self) -> F64 { (@energy / F64(@samples.size) / 5e-7 - 1.0).clamp(0.0, 1.0) }

// The microphone's offset is the output's mean over a quarter second, after any zeros at the start.
type Offset { rate: Int, mean: F64 = 0.0, count: Int = 0 }

fn Offset.level(self, heard: F32) -> F64 {
  if @count == 0 { F64(heard) } else { @mean }
}

fn Offset.add(edit self, heard: F32, output: F64) {
  if @count == 0 and heard == 0.0 { return }
  level = @level(heard)
  @count = min(@count + 1, @rate / 4)
  @mean = level + (output - level) / F64(@count)
}

// The prediction is faded out as the peak that it leaves goes from two to three times the
// recording's, measured from zero or from the offset.
type Limiter { rate: Int, from_zero: Peaks = Peaks {}, from_offset: Peaks = Peaks {} }

type Peaks { heard: F64 = 0.0, error: F64 = 0.0 }

// Takes a sample, and returns the share of its prediction to subtract.
fn Limiter.share(edit self, heard: F64, error: F64, offset: F64) -> F64 {
  kept = 1.0 - 20.0 / F64(@rate)
  @from_zero.add(heard, error, kept)
  @from_offset.add(heard - offset, error - offset, kept)
  min(@from_zero.share(), @from_offset.share())
}

fn Peaks.add(edit self, heard: F64, error: F64, kept: F64) {
  @heard = max(heard.abs(), @heard * kept)
  @error = max(error.abs(), @error * kept)
}

fn Peaks.share(self) -> F64 {
  if @error > 2.0 * @heard { max(3.0 - @error / @heard, 0.0) } else { 1.0 }
}
