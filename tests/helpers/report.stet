// How a test program tells what it found.

pub fn meets(name: Str, decibels: F64, least: F64) -> Bool {
  Console.print("{name}: {decibels.to_fixed(1)} dB, and at least {least.to_fixed(1)} is needed")
  decibels >= least
}

// Whether a gain is just what's expected, to a tenth of a decibel.
pub fn comes_to(name: Str, decibels: F64, expected: F64) -> Bool {
  Console.print("{name}: {decibels.to_fixed(1)} dB, and {expected.to_fixed(1)} is expected")
  decibels.to_fixed(1) == expected.to_fixed(1)
}

// Whether no sample is further than `most` from the expected one. It only tells of one that is.
pub fn is_within(name: Str, actual: [F32], expected: [F32], most: F32) -> Bool {
  require actual.size == expected.size

  for i, sample in actual {
    if not ((sample - expected[i]).abs() <= most) {
      Console.print("{name}: sample {i} is {sample}, which is over {most} from {expected[i]}")
      return false
    }
  }

  true
}

pub fn exit_code(results: [Bool]) -> u8 {
  if results.has(false) { 1 } else { 0 }
}
