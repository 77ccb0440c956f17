// Proves when the recording is left alone. Nothing here runs in a program that uses the package.

part of leakremover

// What the gate knows after each sample of a block, and so which samples are untouched.
proof fn echo_dies_away(start: Remover, microphone: [F32], track: [F32]) {
  require microphone.size == track.size

  claim every count in 0..track.size + 1 {
    state_after(start, microphone, track, count).reach() == start.reach()
      and state_after(start, microphone, track, count).echo_left()
        == echo_after(start, track, count)
  }

  claim every i in 0..track.size {
    if start.is_past_echo(track[..i + 1]) {
      identical(output_at(start, microphone, track, i), microphone[i])
    }
  }
}

spec fn echo_after(start: Remover, track: [F32], count: Int) -> Int {
  require 0 <= count <= track.size

  match track[..count].find_last_where(sample => sample != 0.0) {
    some(last) => max(start.reach() - (count - last), 0)
    none => max(start.echo_left() - count, 0)
  }
}

// What becomes of the delay in a block, and so which samples come before it's found.
proof fn waits_for_the_delay(start: Remover, microphone: [F32], track: [F32]) {
  require microphone.size == track.size

  claim every count in 0..track.size + 1 {
    spec state = state_after(start, microphone, track, count)
    state.longest_delay() == start.longest_delay()
      and (if start.longest_delay() is none { state.delay() == start.delay() })
      and if state.delay() is none {
        start.delay() is none and every i in 0..count {
          identical(output_at(start, microphone, track, i), microphone[i])
        }
      }
  }
}
