import random
import ./sample_filter { SampleFilter }

// What's found after two seconds of a noise for a track, if the error has these levels of it, of
// another noise and of a note.
fn found(leak: F64, noise: F64, note: F64) -> Finding {
  var rng = random.new(1), filter = SampleFilter.new(64), probe = Probe.new(3000, 64)
  var finding = probe.end_frame()
  for i in 1..=6000 {
    played = rng.normal()
    _ = filter.predict(F32(played))
    error = leak * played + noise * rng.normal() + note * (0.2 * F64(i)).sin()
    probe.learn(error, F64(filter.energy()), filter.window(), 1.0)
    if i % 300 == 0 { finding = probe.end_frame() }
  }

  finding
}

test "half of the error is leak whether the rest is noise or a note, but a note leaves doubt" {
  (band, voice) = (found(1.0, 1.0, 0.0), found(1.0, 0.0, 2.0.sqrt()))
  expect 0.4 < band.unexplained < 0.65 and 0.4 < voice.unexplained < 0.65
  expect band.doubt < 0.7 and voice.doubt > 0.85
}

test "noise alone is in doubt" { expect found(0.0, 1.0, 0.0).doubt > 1.0 }
