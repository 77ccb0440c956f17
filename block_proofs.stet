// Proves that block sizes don't matter, since `clean` gives what single samples would. Nothing here
// runs in a program that uses the package.

part of leakremover

type Outcome { remover: Remover, audio: List<F32> }

// Cutting a stream into any number of blocks, of any sizes, even empty ones, changes neither the
// audio nor the remover that's left.
fn any_blocks_change_nothing(
  start: Remover,
  microphone: [F32],
  track: [F32],
  sizes: [Size],
) -> (Outcome, Outcome) {
  proved require microphone.size == track.size, is_audio(microphone), is_audio(track)

  claim succeeds and identical(result.0, result.1)

  var whole = start, whole_audio = copy microphone
  whole.clean(edit whole_audio, track)

  spec stream = Block { start, heard: microphone, played: track }
  var split = start, audio = copy microphone, at: Size = 0
  for size in sizes {
    // Whatever the blocks so far, it's as if their samples had been cleaned one at a time.
    invariant stream.got_to(at, split, audio)

    end = min(at + size, track.size)
    proof resumes(stream, at, end, split, audio)
    split.clean(edit audio[at..end], track[at..end])
    at = end
  }

  proof resumes(stream, at, track.size, split, audio)
  split.clean(edit audio[at..], track[at..])
  (Outcome { remover: whole, audio: whole_audio }, Outcome { remover: split, audio })
}

// A remover goes through the states that its cleaner or its follower would.
proof fn goes_as_its_mode(start: Remover, microphone: [F32], track: [F32]) {
  require microphone.size == track.size

  claim every count in 0..track.size + 1 {
    identical(state_after(start, microphone, track, count).mode, match start.mode {
      :given(cleaner, delay) => Mode.given(state_after(cleaner, microphone, track, count), delay)
      :searching(follower) => Mode.searching(state_after(follower, microphone, track, count))
    })
  }
}

// A claim can't call a method that edits, so this makes the call on a copy.
Remover is Stepper {
  fn stepped(take self, heard: F32, played: F32) -> (Remover, F32) {
    claim never panics
    claim terminates

    output = @clean_sample(heard, played)
    (self, output)
  }
}
