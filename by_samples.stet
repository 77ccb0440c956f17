// Says what comes of going through a block one sample at a time, for claims that a faster way gives
// the same. Nothing here runs in a program that uses the package.

// `stepped` returns the next state, and a sample of output.
pub trait Stepper { stepped(take self, heard: F32, played: F32) -> (Self, F32) }

// Whether `end` and `output` are what comes of cleaning the block one sample at a time.
pub spec fn went_by_samples<S: Stepper + Copy + Owned>(
  start: S,
  microphone: [F32],
  track: [F32],
  end: S,
  output: [F32],
) -> Bool {
  microphone.size == track.size
    and output.size == track.size
    and identical(end, state_after(start, microphone, track, track.size))
    and every i in 0..track.size { identical(output[i], output_at(start, microphone, track, i)) }
}

pub spec fn state_after<S: Stepper + Copy + Owned>(
  start: S,
  microphone: [F32],
  track: [F32],
  count: Int,
) -> S {
  require 0 <= count <= microphone.size, count <= track.size
  decreases count

  if count == 0 { return start }
  state_after(start, microphone, track, count - 1)
    .stepped(microphone[count - 1], track[count - 1]).0
}

pub spec fn output_at<S: Stepper + Copy + Owned>(
  start: S,
  microphone: [F32],
  track: [F32],
  at: Int,
) -> F32 {
  require 0 <= at < microphone.size, at < track.size

  state_after(start, microphone, track, at).stepped(microphone[at], track[at]).1
}

// A block as it was before cleaning, and the state that it met.
pub spec data Block<S: Stepper + Copy + Owned> { start: S, heard: List<F32>, played: List<F32> }

// Whether the first `count` samples of `audio` were cleaned one at a time, which left `end`, and
// the rest are as they were heard.
pub spec fn Block.got_to(self, count: Int, end: S, audio: [F32]) -> Bool {
  0 <= count <= audio.size
    and @heard.size == audio.size
    and @played.size == audio.size
    and identical(end, state_after(@start, @heard, @played, count))
    and (every i in 0..count { identical(audio[i], output_at(@start, @heard, @played, i)) })
    and every i in count..audio.size { identical(audio[i], @heard[i]) }
}

// A stretch that starts where the cleaning has got to goes through the block's own states.
pub proof fn resumes<S: Stepper + Copy + Owned>(
  block: Block<S>,
  from: Int,
  to: Int,
  middle: S,
  audio: [F32],
) {
  require block.got_to(from, middle, audio), from <= to <= audio.size

  spec (heard, played) = (audio[from..to], block.played[from..to])
  claim every i in 0..to - from + 1 {
    identical(
      state_after(middle, heard, played, i),
      state_after(block.start, block.heard, block.played, from + i),
    )
  }

  claim every i in from..to {
    identical(
      output_at(middle, heard, played, i - from),
      output_at(block.start, block.heard, block.played, i),
    )
  }
}
