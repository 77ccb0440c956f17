const rate = 8000

// Holds the track and the output steady, and returns the share of the full rate that's then used.
fn Pace.hold(edit self, tenths: Int, track: F64, output: F64) -> F64 {
  energy = 64.0 * track * track
  var gain = 0.0
  for _ in 0..tenths * rate / 10 { gain = @gain(output, energy) }
  gain / (learning_rate * output / energy)
}

test "learning stops for singing, and resumes in a breath" {
  var pace = Pace.new(rate, 64)
  expect pace.hold(10, track: 0.1, output: 1e-4) > 0.99
  expect pace.hold(65, track: 0.1, output: 0.05) < 1e-6
  expect pace.hold(3, track: 0.1, output: 1e-4) > 0.99
}

test "an error that outlasts any phrase is learned from" {
  var pace = Pace.new(rate, 64)
  _ = pace.hold(10, track: 0.1, output: 1e-4)
  expect pace.hold(81, track: 0.1, output: 0.05) > 0.5
}

test "singing through a long quiet passage doesn't use up the memory of a breath" {
  var pace = Pace.new(rate, 64)
  _ = pace.hold(10, track: 0.1, output: 1e-4)
  _ = pace.hold(200, track: 1e-4, output: 0.05)
  expect pace.hold(10, track: 0.1, output: 0.05) < 1e-6
}

test "loud singing is learned from slowly even before the first breath" {
  var pace = Pace.new(rate, 64)
  expect pace.hold(10, track: 0.1, output: 0.5) < 0.02
}
