// A noise and the correlation of its echoes, for the tests of the search's parts.

import ./correlation { Correlation }
import ./rows { lanes }
import ./spectrum { Spectrum, Whitener }
import /tests/helpers/sounds { noise }

pub const count = 64
pub const size = count * lanes
pub const last_lag = 1800

pub fn six_frames(seed: Int) -> List<F32> { noise(seed, 6 * size) }

pub fn correlated(microphone: [F32], track: [F32]) -> Correlation {
  var whitener = Whitener.new(count), spectrum = Spectrum.new(count)
  var correlation = Correlation.new(count, last_lag)
  for start in 0..=track.size - size by size / 2 {
    whitener.whiten(edit spectrum, track[start..start + size], :track)
    correlation.add_track(spectrum.bins)
    whitener.whiten(edit spectrum, microphone[start..start + size], :microphone)
    for part in 0..correlation.parts { correlation.add_recording(part, spectrum.bins) }
  }

  for part in 0..correlation.parts { correlation.update(part, 0.5, whitener.fourier) }
  correlation
}
