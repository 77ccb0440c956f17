// How a test program tells what it found.

pub fn meets(name: Str, decibels: F64, least: F64) -> Bool {
  Console.print("{name}: {decibels.to_fixed(1)} dB, and at least {least.to_fixed(1)} is needed")
  decibels >= least
}

pub fn exit_code(results: [Bool]) -> u8 {
  if results.has(false) { 1 } else { 0 }
}
