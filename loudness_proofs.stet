// Proves how loud the output can get. Nothing here runs in a program that uses the package.

part of leakremover

// What the limiter knows after each sample of a block, and so how loud the next one can come out.
proof fn never_much_louder(start: Remover, microphone: [F32], track: [F32]) {
  require microphone.size == track.size

  claim every count in 0..track.size + 1 {
    every level: F32 {
      if start.has_heard_at_most(level) and is_within(microphone, level) {
        state_after(start, microphone, track, count).has_heard_at_most(level)
      }
    }
  }

  claim every level: F32 {
    if start.has_heard_at_most(level) and is_within(microphone, level) {
      every i in 0..track.size { output_at(start, microphone, track, i).abs() <= 2.0 * level }
    }
  }
}
