// The remover as a textbook would give it, for tests to compare with. It takes the whole recording
// at once, sums in order, and shares no code with the package.

fn is_silent(audio: [F32]) -> Bool { audio.find_last_where(x => x != 0.0) is none }

// A filter for the track's first five seconds. If its weights still predict the output when they're
// three frames old, and that isn't a pure tone, then earlier clean frames weren't breaths.
type Opening {
  weights: List<F32>,
  // The weights at the start of each frame.
  past: List<List<F32>>,
  sounded: F64 = 0.0,
  // Each sample of output, after 16 zeros, and this frame's errors by the old and current weights.
  outputs: List<F64> = List.filled(16, 0.0),
  errors: List<(F64, F64)> = [],
  // Each frame's doubt and cleanness.
  frames: List<(F64, F64)> = List.filled(2, (1.0, 0.0)),
}

fn Opening.learn(edit self, output: F64, window: [F32], energy: F64, audible: F64) {
  earlier = @past[max(0, @past.size - 3)]
  var old_guess = F32(0), guess = F32(0)
  for i, sample in window {
    old_guess += earlier[i] * sample
    guess += @weights[i] * sample
  }

  gain = F32(0.6 * audible * (output - F64(guess)) / (energy + 1e-20))
  for i, sample in window { @weights[i] = gain.mul_add(sample, @weights[i]) }
  @sounded += audible
  @outputs.push(output)
  @errors.push((output - F64(old_guess), output - F64(guess)))
}

// Returns the cleanness that the cleanest frame may keep.
fn Opening.end_frame(edit self, cleanness: F64, cleanest: F64) -> F64 {
  var power = 1e-20, middles = 1e-20, sides = 0.0, products = 0.0
  for i in @outputs.size - @errors.size..@outputs.size {
    (middle, both) = (@outputs[i - 8], @outputs[i - 16] + @outputs[i])
    power += @outputs[i].powi(2)
    middles += middle * middle
    sides += both * both
    products += middle * both
  }

  impurity = sides / middles - (products / middles).powi(2)
  missed = (@errors.sum(errors => errors.0.powi(2)) + 1e-20) / power
  @frames.push((max(missed, 1.0 - 2.0 * impurity), cleanness))

  left = (@errors.sum(errors => errors.1.powi(2)) + 1e-20) / power
  if left > 1.0 { @weights = @weights.map(weight => F32(F64(weight) / left)) }
  @past.push(@weights)
  @errors.clear()

  last = @frames.last_items(3)
  doubt = last.sum(frame => frame.0) / 3.0
  best = max(last[0].1, max(last[1].1, last[2].1))
  if doubt < 0.15 { max(4.0 * best, cleanest * (doubt / 0.15).powi(16)) } else { cleanest }
}

// A frame's sums of power. The treble is the output's steps from one sample to the next.
data Powers { track: F64, leak: F64, treble: F64 }

// How many times cleaner the last frame would be without steady noise, which is output that's well
// under the leak, with the same treble in four frames. It's never made out to be 450 times under.
fn quieting(frames: [Powers], cleanness: F64) -> F64 {
  var track = 0.0, leak = 0.0
  for frame in frames {
    (track, leak) = (0.9 * track + frame.track, 0.9 * leak + frame.leak + 1e-20)
  }

  trebles = (List.filled(3, 0.0) + frames.map(frame => frame.treble)).last_items(4).sorted()
  wavering = (trebles[3] - trebles[0]) / frames[frames.size - 1].treble
  depth = cleanness * leak / track
  steadiness = 1.0 / (0.05 + 4.0 * wavering * wavering)
  max(1.0, min(steadiness, min(450.0 / depth, depth * depth / 4.0)))
}

// The largest share of the power of the last `count` samples that repeats after up to 32.
fn repeating(samples: [F64], count: Size) -> F64 {
  power = samples.last_items(count).sum(sample => sample * sample) + 1e-20
  var most = 0.0
  for period in 1..=32 {
    var sum = 0.0
    for i in samples.size - count..samples.size { sum += samples[i] * samples[i - period] }
    most = max(most, (sum / power).powi(2))
  }

  most
}

pub fn clean(microphone: [F32], track: [F32], rate: Int, delay: Size, size: Size) -> List<F32> {
  run(microphone, track, rate, delay, size).output
}

// `unfaded` is what the output would be if the whole prediction were always subtracted.
pub data Run { output: List<F32>, unfaded: List<F32> }

// A `guide` is another version's output. If there is one, how fast to learn is judged from that, so
// that the two can't drift apart by choosing differently. The weights and the output are still this
// version's own.
pub fn run(
  microphone: [F32],
  track: [F32],
  rate: Int,
  delay: Size,
  size: Size,
  guide: [F32] = [],
) -> Run {
  // The track with silence before it, so that the window at `now` is input[now..now + size].
  input = List.filled(delay + size - 1, F32(0)) + track
  var weights = List.filled(size, F32(0)), output = List<F32>(), unfaded = List<F32>()
  var power = 0.0, output_level = 0.0, track_level = 0.0
  var frame = List<(F64, F64)>(), cleanness = List<F64>(), peak = 0.0, cleanest = 0.0
  var probe = List.filled(size, F32(0)), probed = List<(F64, F64)>()
  var stretch = List<(F64, F64)>(), by_place = [0.0; 32]
  var heard_peaks = [0.0; 2], cleaned_peaks = [0.0; 2], offset = 0.0, averaged = 0
  var opening = Opening { weights, past: [weights] }
  opening_size = 5.0 * F64(rate) / F64(rate / 3000)
  var counted = 0, total_worth = 0.0, left_before = 1.0
  var leak = 0.0, treble = 0.0, last_judged = 0.0, frames = List<Powers>()
  var sampled = List.filled(32, 0.0), doubts = List.filled(3, 1.0), volumes = List<F64>()
  for now, heard in microphone {
    is_muted = now >= 31 and is_silent(microphone[now - 31..now + 1])
    if is_muted or is_silent(track[..now + 1].last_items(delay + size)) {
      output.push(heard)
      unfaded.push(heard)
      continue
    }

    window = input[now..now + size]
    var prediction = F32(0), energy = 0.0
    for i in 0..size {
      prediction += weights[i] * window[i]
      energy += F64(window[i]) * F64(window[i])
    }

    cleaned = F64(heard) - F64(prediction)
    unfaded.push(F32(cleaned))

    if averaged == 0 { offset = F64(heard) }

    // The prediction is faded out as the peak that it leaves goes from two to three times as high,
    // measured from zero or from the offset.
    var share = 1.0
    for i, middle in [0.0, offset] {
      heard_peaks[i] = max((F64(heard) - middle).abs(), heard_peaks[i] * (1.0 - 20.0 / F64(rate)))
      cleaned_peaks[i] = max((cleaned - middle).abs(), cleaned_peaks[i] * (1.0 - 20.0 / F64(rate)))
      if cleaned_peaks[i] > 2.0 * heard_peaks[i] {
        share = (3.0 - cleaned_peaks[i] / heard_peaks[i]).clamp(0.0, share)
      }
    }

    output.push(F32(F64(heard) - share * F64(prediction)))

    // A guide doesn't show its whole error while its prediction is faded.
    shown = if guide.is_empty() or share < 1.0 { cleaned } else { F64(guide[now]) }

    // Nothing is learned or judged from the offset, the output's mean over a quarter second.
    (error, judged) = (cleaned - offset, shown - offset)
    limited = F64(if guide.is_empty() { output[now] } else { guide[now] }) - offset
    if averaged > 0 or heard != 0.0 {
      averaged = min(averaged + 1, rate / 4)
      offset += limited / F64(averaged)
    }

    track_power = energy / F64(size) + 1e-10
    power += (judged * judged + 1e-12 - power) * 750.0 / F64(rate)
    output_level = max(power, output_level * (1.0 - 96.0 / F64(rate)))
    track_level = max(track_power, track_level * (1.0 - 96.0 / F64(rate)))
    ratio = (output_level / track_level * cleanest / 45.0).powi(2)
    audible = (energy / F64(size) / 5e-7 - 1.0).clamp(0.0, 1.0)
    step = 0.04 / (1.0 + ratio) * audible
    gain = F32(step * error / (F64(size) * (track_power + 3.0 * output_level)))
    for i in 0..size { weights[i] = gain.mul_add(window[i], weights[i]) }

    // The probe predicts the output, and learns from what the filter passed over.
    counted += 1
    stride = rate / 3000
    if counted % stride == 0 {
      var guess = F32(0)
      for i in 0..size { guess += probe[i] * window[i] }
      missed = judged - F64(guess)
      probed.push((judged * judged, missed * missed))
      sampled.push(judged)
      leak += F64(stride) * F64(prediction).powi(2)

      worth = min(ratio / (1.0 + ratio) * track_power / output_level, 1000.0)
      total_worth += worth + 1e-20 - total_worth * F64(stride) / (2.0 * F64(rate))
      probe_gain = F32(worth / (worth + total_worth / 300.0) * missed / (energy + 1e-8))
      for i in 0..size { probe[i] = probe_gain.mul_add(window[i], probe[i]) }
      if opening.sounded < opening_size { opening.learn(limited, window, energy, audible) }
    }

    frame.push((track_power, judged * judged + 1e-12))
    treble += (judged - last_judged).powi(2) + 1e-12
    last_judged = judged

    // The track's power at both ends of each sixteenth of the window.
    for k in 0..32 {
      by_place[k] += F64(window[(k + 1) / 2 * (size / 16) - k % 2]).powi(2)
    }

    if frame.size == rate / 10 {
      left = (probed.sum(powers => powers.1) + 1e-20) / (probed.sum(powers => powers.0) + 1e-20)
      if left > 1.0 { probe = probe.map(weight => F32(F64(weight) / left)) }
      most_left = max(left, left_before)
      left_before = left
      doubts.push(left + 1.2 * repeating(sampled, probed.size))
      volumes.push(probed.sum(powers => powers.0) + 1e-20)

      // Frames are judged together until the track has been about as loud all over the window.
      stretch.extend(frame)
      played = stretch.sum(powers => powers.0)
      most = 4.0 * by_place.sorted()[0]
      stretch_cleanness = min(played, most) / stretch.sum(powers => powers.1)
      if played <= most or stretch.size >= size + frame.size {
        stretch.clear()
        by_place.fill(0.0)
      }

      loudness = frame.sum(powers => powers.0)
      frames.push(Powers { track: loudness, leak, treble })
      if opening.sounded < opening_size {
        believed = opening.end_frame(loudness / frame.sum(powers => powers.1), cleanest)
        if believed < cleanest {
          peak *= believed / cleanest
          cleanest = believed
          cleanness = cleanness.map(each_frame => min(each_frame, believed))
        }
      }

      peak = max(loudness, peak * 0.993)
      if loudness >= peak / 1000.0 {
        cleanness.push(stretch_cleanness * quieting(frames, stretch_cleanness))

        // The cleanest frame is forgotten only as far as the probe predicts the output. Less will
        // do if the output is under half the predicted leak, isn't one note, or has just dropped.
        louder = max(1.0, 2.0 * frame.sum(powers => powers.1) / leak)
        drop = volumes.last_items(7).sorted().reversed()[0] / volumes[volumes.size - 1]
        doubt = doubts.last_items(4).sum() / 4.0 / min(drop, 100.0).pow(0.03)
        fade = min(most_left / 0.15, doubt / 0.85 * louder)
        enough = 15.0 * loudness / frame.sum(powers => powers.1)
        if fade < 1.0 and cleanest > enough { cleanest = max(enough, cleanest * fade.powi(16)) }

        // The best of that, the current second's frames and the seven whole seconds before it.
        for each_frame in cleanness[max(0, (cleanness.size - 1) / 10 - 7) * 10..] {
          cleanest = max(cleanest, each_frame)
        }
      }

      frame.clear()
      probed.clear()
      (leak, treble) = (0.0, 0.0)
    }
  }

  Run { output, unfaded }
}
