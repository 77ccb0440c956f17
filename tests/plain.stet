// The remover as a textbook would give it, for tests to compare with. It takes the whole recording
// at once, sums in order, and shares no code with the package.

pub fn clean(microphone: [F32], track: [F32], delay: Size, size: Size) -> List<F32> {
  // The track with silence before it, so that the window at `now` is input[now..now + size].
  input = List.filled(delay + size - 1, F32(0)) + track
  var weights = List.filled(size, F32(0)), output = List<F32>()
  for now, heard in microphone {
    window = input[now..now + size]
    var prediction = F32(0), energy = 0.0
    for i in 0..size {
      prediction += weights[i] * window[i]
      energy += F64(window[i]) * F64(window[i])
    }

    cleaned = F64(heard) - F64(prediction)
    output.push(F32(cleaned))

    gain = F32(0.07 * cleaned / (energy + F64(size) * 1e-10))
    for i in 0..size { weights[i] += gain * window[i] }
  }

  output
}
