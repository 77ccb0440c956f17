import random
import ./levels { learning_rate }
import ./sample_filter { SampleFilter }

const rate = 8000

// Plays a track at a steady level, and returns the share of the full rate that's then used. The
// error is steady too, and follows the track's sign only if it `is_leak`.
fn Pace.hold(edit self, tenths: Int, track: F64, error: F64, is_leak: Bool = false) -> F64 {
  var rng = random.new(tenths), filter = SampleFilter.new(64), share = 0.0
  for i in 0..64 + tenths * rate / 10 {
    sign = if rng.chance(0.5) { 1.0 } else { -1.0 }
    _ = filter.predict(F32(sign * track))
    if i < 64 { continue }

    heard = if is_leak { sign * error } else { error }
    sample = Sample { predicted: 0.0, error: F32(heard), output: F32(heard) }
    gain = F64(@gain(sample, filter.energy(), filter.window()))
    share = gain / (learning_rate * heard / F64(filter.energy()))
  }

  share
}

test "learning stops for singing, and resumes in a breath" {
  var pace = Pace.new(rate, 64)
  expect pace.hold(10, track: 0.1, error: 1e-4) > 0.99
  expect pace.hold(65, track: 0.1, error: 0.05) < 1e-6
  expect pace.hold(3, track: 0.1, error: 1e-4) > 0.99
}

test "a leak that outlasts the memory of a breath is learned from" {
  var pace = Pace.new(rate, 64)
  _ = pace.hold(10, track: 0.1, error: 1e-4)
  expect pace.hold(81, track: 0.1, error: 0.05, is_leak: true) > 0.5
}

test "singing is never learned from, however long it lasts" {
  var pace = Pace.new(rate, 64)
  _ = pace.hold(10, track: 0.1, error: 1e-4)
  expect pace.hold(300, track: 0.1, error: 0.05) < 1e-6
}

test "singing through a long quiet passage doesn't use up the memory of a breath" {
  var pace = Pace.new(rate, 64)
  _ = pace.hold(10, track: 0.1, error: 1e-4)
  _ = pace.hold(200, track: 1e-4, error: 0.05)
  expect pace.hold(10, track: 0.1, error: 0.05) < 1e-6
}

test "loud singing is learned from slowly even before the first breath" {
  var pace = Pace.new(rate, 64)
  expect pace.hold(10, track: 0.1, error: 0.5) < 0.02
}

test "nothing is learned from a track under -63 dB, and nothing is held back from -60 dB" {
  var pace = Pace.new(rate, 64)
  expect pace.hold(10, track: 7e-4, error: 1e-6) == 0.0
  expect pace.hold(10, track: 1e-3, error: 1e-6) > 0.99
}
