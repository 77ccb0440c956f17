import random

const count = 64
const size = count * lanes

fn whitened(frame: [F32], source: Source) -> Spectrum {
  var whitener = Whitener.new(count), spectrum = Spectrum.new(count)
  whitener.whiten(edit spectrum, frame, source)
  spectrum
}

fn Spectrum.power(self, bin: Int) -> F32 { @bins[bin % count].dot(@bins[bin % count])[bin / count] }

fn Spectrum.level(self, bin: Int) -> F32 { @levels[bin % count][bin / count] }

// A loud note on bin 64, which is at the start of a lane, over a noise that's 40 dB quieter.
fn note_over_noise(level: F64) -> List<F32> {
  var rng = random.new(1)
  List.filled_by(size, i => F32(level * ((tau * F64(i) / 16.0).sin() + 0.007 * rng.normal())))
}

test "a loud note leaves the bins of a faint noise about as loud as its own, at any level" {
  level = each(1e-5, 0.1, 900.0)
  spectrum = whitened(note_over_noise(level), :microphone)
  expect F64(spectrum.level(64)).is_near(level * F64(size) / 4.0 * 0.5.sqrt(), 0.01 * level * 256.0)
  expect 1.9 < spectrum.power(64) < 2.1
  expect 0.8 < List.filled_by(400, i => spectrum.power(100 + i)).sum() / 400.0 < 1.2
}

test "the levels are the same for a frequency and its negative, even at the ends of the lanes" {
  spectrum = whitened(note_over_noise(0.1), each(Source.all))
  for bin in 1..size {
    expect (spectrum.level(bin) / spectrum.level(size - bin) - 1.0).abs() < 0.01
  }
}

test "a frame that's too quiet has no bins" {
  (source, level, is_heard) = each(
    (Source.track, 0.9e-3, false),
    (Source.track, 1.1e-3, true),
    (Source.microphone, 0.0, false),
    (Source.microphone, 1e-40, false),
  )
  spectrum = whitened(note_over_noise(level), source)
  expect spectrum.bins.all(row => row == ComplexRow {}) == not is_heard
}
