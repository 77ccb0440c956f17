import ./echoes { correlated, count, last_lag, six_frames, size }
import /tests/helpers/sounds { echoed }

fn Correlation.peaks(self) -> List<Size> {
  List
    .filled_by(@last_lag / @segment_size() + 1, i => i * @segment_size())
    .filter_map(start => @peak_from(start))
}

test "an echo of either sign is the only peak, on a hop or between two" {
  (lag, gain) = (each(0, 255, 256, 512, 767, 768, last_lag), each(0.01, -2.0))
  correlation = correlated(echoed(six_frames(1), [(lag, gain)]), six_frames(1))
  expect correlation.peaks() == [lag] and correlation.highest(0, last_lag) == lag
  expect correlation.score(lag) * F32(gain) > 0.0 and correlation.sharpness(lag) > 25.0
}

test "there's no peak for another sound, silence, or an echo after the last lag" {
  microphone =
    each(six_frames(2), echoed(six_frames(1), []), echoed(six_frames(1), [(last_lag + 1, 0.5)]))
  expect correlated(microphone, six_frames(1)).peaks().is_empty()
}

test "a steady note has no peak" {
  note = List.filled_by(6 * size, i => F32(0.2 * (0.3456 * F64(i)).sin()))
  expect correlated(note, note).peaks().is_empty()
}

test "a reflection isn't a peak, but an echo that's nearly as strong is" {
  microphone = echoed(six_frames(1), [(500, 0.5), (700, 0.2), (1000, 0.45)])
  expect correlated(microphone, six_frames(1)).peaks() == [500, 1000]
}

test "scores fade, all the way to zero" {
  var correlation = correlated(echoed(six_frames(1), [(100, 0.5)]), six_frames(1))
  (before, fourier) = (correlation.score(100), Fourier.new(count))
  correlation.update(0, 0.5, fourier)
  expect correlation.score(100) == 0.5 * before
  correlation.update(0, 1e-12, fourier)
  expect correlation.score(100) == 0.0
}
