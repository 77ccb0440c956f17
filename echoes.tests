// Echoes of a noise, for the tests of the search's parts.

import random
import ./correlation { Correlation }
import ./rows { lanes }
import ./spectrum { Spectrum, Whitener }

pub const count = 64
pub const size = count * lanes
pub const longest = 1800

pub fn noise(seed: Int, length: Size = 6 * size) -> List<F32> {
  var rng = random.new(seed)
  List.filled_by(length, _ => F32(rng.float() - 0.5))
}

pub fn correlated(microphone: [F32], track: [F32]) -> Correlation {
  var whitener = Whitener.new(count), spectrum = Spectrum.new(count)
  var correlation = Correlation.new(count, longest)
  for start in 0..=track.size - size by size / 2 {
    whitener.whiten(edit spectrum, track[start..start + size], :track)
    correlation.add_track(spectrum.bins)
    whitener.whiten(edit spectrum, microphone[start..start + size], :microphone)
    for part in 0..correlation.parts { correlation.add_recording(part, spectrum.bins) }
  }

  for part in 0..correlation.parts { correlation.update(part, 0.5, whitener.fourier) }
  correlation
}

// The sum of the echoes at each lag and gain.
pub fn room(track: [F32], echoes: [(Int, F64)]) -> List<F32> {
  var audio = List.filled(track.size, F32(0))
  for (lag, gain) in echoes {
    for i in lag..track.size { audio[i] += F32(gain) * track[i - lag] }
  }

  audio
}
