import random
import ./spectrum { Spectrum, Whitener }

const count = 64
const size = count * lanes
const longest = 1800

fn noise(seed: Int) -> List<F32> {
  var rng = random.new(seed)
  List.filled_by(6 * size, _ => F32(rng.float() - 0.5))
}

fn echo(track: [F32], lag: Size, gain: F32) -> List<F32> {
  List.filled_by(track.size, i => if i < lag { F32(0) } else { gain * track[i - lag] })
}

fn correlated(microphone: [F32], track: [F32]) -> Correlation {
  var whitener = Whitener.new(count), spectrum = Spectrum.new(count)
  var correlation = Correlation.new(count, longest)
  for start in 0..=track.size - size by size / 2 {
    whitener.whiten(edit spectrum, track[start..start + size], :track)
    correlation.add_track(spectrum.bins)
    whitener.whiten(edit spectrum, microphone[start..start + size], :microphone)
    for part in 0..correlation.parts { correlation.add_recording(part, spectrum.bins) }
  }

  for part in 0..correlation.parts { correlation.update(part, 0.5, whitener.fourier) }
  correlation
}

fn Correlation.peaks(self) -> List<Size> {
  List
    .filled_by(@longest / @segment_size() + 1, i => i * @segment_size())
    .filter_map(start => @peak_from(start))
}

test "an echo of either sign is the only peak, on a hop or between two" {
  (lag, gain) = (each(0, 255, 256, 512, 767, 768, longest), each(F32(0.01), F32(-2)))
  correlation = correlated(echo(noise(1), lag, gain), noise(1))
  expect correlation.peaks() == [lag] and correlation.highest(0, longest) == lag
  expect correlation.score(lag) * gain > 0.0 and correlation.sharpness(lag) > 25.0
}

test "there's no peak for another sound, silence, or an echo after the longest delay" {
  microphone = each(noise(2), echo(noise(1), 0, 0.0), echo(noise(1), longest + 1, 0.5))
  expect correlated(microphone, noise(1)).peaks().is_empty()
}

test "a steady note has no peak" {
  note = List.filled_by(6 * size, i => F32(0.2 * (0.3456 * F64(i)).sin()))
  expect correlated(note, note).peaks().is_empty()
}

test "a reflection isn't a peak, but an echo that's nearly as strong is" {
  (direct, reflection) = (echo(noise(1), 500, 0.5), echo(noise(1), 700, 0.2))
  other = echo(noise(1), 1000, 0.45)
  microphone = List.filled_by(direct.size, i => direct[i] + reflection[i] + other[i])
  expect correlated(microphone, noise(1)).peaks() == [500, 1000]
}

test "scores fade, all the way to zero" {
  var correlation = correlated(echo(noise(1), 100, 0.5), noise(1))
  (before, fourier) = (correlation.score(100), Fourier.new(count))
  correlation.update(0, 0.5, fourier)
  expect correlation.score(100) == 0.5 * before
  correlation.update(0, 1e-12, fourier)
  expect correlation.score(100) == 0.0
}
