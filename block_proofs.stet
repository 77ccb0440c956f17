// Proves that block sizes don't matter, since `clean` gives what single samples would. Nothing here
// runs in a program that uses the package.

part of leakremover

type Outcome { remover: Remover, audio: List<F32> }

// Cutting a block in two, anywhere, changes neither the audio nor the remover that's left.
fn cutting_changes_nothing(
  start: Remover,
  microphone: [F32],
  track: [F32],
  cut: Size,
) -> (Outcome, Outcome) {
  proved require cut <= microphone.size, microphone.size == track.size
  proved require is_audio(microphone), is_audio(track)

  claim succeeds and identical(result.0, result.1)

  var whole = start, whole_audio = copy microphone
  whole.clean(edit whole_audio, track)

  var split = start, first = copy microphone[..cut], second = copy microphone[cut..]
  split.clean(edit first, track[..cut])
  split.clean(edit second, track[cut..])

  // The second block goes through the same states as the rest of the whole one.
  spec middle = state_after(start, microphone, track, cut)
  prove every i in 0..track.size - cut + 1 {
    identical(
      state_after(middle, microphone[cut..], track[cut..], i),
      state_after(start, microphone, track, cut + i),
    )
  }

  (
    Outcome { remover: whole, audio: whole_audio },
    Outcome { remover: split, audio: first + second },
  )
}

// Nor does cutting a stream into any number of blocks, of any sizes, even empty ones.
fn any_blocks_change_nothing(
  start: Remover,
  microphone: [F32],
  track: [F32],
  sizes: [Size],
) -> (Outcome, Outcome) {
  proved require microphone.size == track.size, is_audio(microphone), is_audio(track)

  claim succeeds and identical(result.0, result.1)

  var whole = start, whole_audio = copy microphone
  whole.clean(edit whole_audio, track)

  spec stream = Block { start, heard: microphone, played: track }
  var split = start, audio = copy microphone, at: Size = 0
  for size in sizes {
    // Whatever the blocks so far, it's as if their samples had been cleaned one at a time.
    invariant stream.got_to(at, split, audio)

    end = min(at + size, track.size)
    proof resumes(stream, at, end, split, audio)
    split.clean(edit audio[at..end], track[at..end])
    at = end
  }

  proof resumes(stream, at, track.size, split, audio)
  split.clean(edit audio[at..], track[at..])
  (Outcome { remover: whole, audio: whole_audio }, Outcome { remover: split, audio })
}

// Whether `end` and `output` are what comes of cleaning the block one sample at a time.
spec fn went_by_samples(
  start: Remover,
  microphone: [F32],
  track: [F32],
  end: Remover,
  output: [F32],
) -> Bool {
  microphone.size == track.size
    and output.size == track.size
    and identical(end, state_after(start, microphone, track, track.size))
    and every i in 0..track.size { identical(output[i], output_at(start, microphone, track, i)) }
}

spec fn state_after(start: Remover, microphone: [F32], track: [F32], count: Int) -> Remover {
  require 0 <= count <= microphone.size, count <= track.size
  decreases count

  if count == 0 { return start }
  stepped(
    state_after(start, microphone, track, count - 1),
    microphone[count - 1],
    track[count - 1],
  ).0
}

spec fn output_at(start: Remover, microphone: [F32], track: [F32], at: Int) -> F32 {
  require 0 <= at < microphone.size, at < track.size

  stepped(state_after(start, microphone, track, at), microphone[at], track[at]).1
}

// A claim can't call a method that edits, so this makes the call on a copy.
fn stepped(take remover: Remover, heard: F32, played: F32) -> (Remover, F32) {
  claim never panics
  claim terminates

  output = remover.clean_sample(heard, played)
  (remover, output)
}

// A block as it was before cleaning, and the remover that it was given to.
spec data Block { start: Remover, heard: List<F32>, played: List<F32> }

// Whether the first `count` samples of `audio` were cleaned one at a time, which left `end`, and
// the rest are as they were heard.
spec fn Block.got_to(self, count: Int, end: Remover, audio: [F32]) -> Bool {
  0 <= count <= audio.size
    and @heard.size == audio.size
    and @played.size == audio.size
    and identical(end, state_after(@start, @heard, @played, count))
    and (every i in 0..count { identical(audio[i], output_at(@start, @heard, @played, i)) })
    and every i in count..audio.size { identical(audio[i], @heard[i]) }
}

// A stretch that starts where the cleaning has got to goes through the block's own states.
proof fn resumes(block: Block, from: Int, to: Int, middle: Remover, audio: [F32]) {
  require block.got_to(from, middle, audio), from <= to <= audio.size

  spec (heard, played) = (audio[from..to], block.played[from..to])
  claim every i in 0..to - from + 1 {
    identical(
      state_after(middle, heard, played, i),
      state_after(block.start, block.heard, block.played, from + i),
    )
  }

  claim every i in from..to {
    identical(
      output_at(middle, heard, played, i - from),
      output_at(block.start, block.heard, block.played, i),
    )
  }
}

spec fn joined(
  filter: GroupFilter,
  offset: Offset,
  pace: Pace,
  gate: Gate,
  limiter: Limiter,
) -> Remover {
  require pace.rows() == filter.rows()

  Remover { filter: :by_groups(filter), offset, pace, gate, limiter }
}

// What `clean_sample` does with a sample that the gate admits, if the filter goes by groups.
spec fn admitted(
  filter: GroupFilter,
  offset: Offset,
  pace: Pace,
  limiter: Limiter,
  heard: F32,
  played: F32,
) -> (GroupFilter, Offset, Pace, Limiter, F32) {
  require pace.rows() == filter.rows()

  claim result.0.rows() == result.2.rows()

  error = heard - filter.prediction()
  level = offset.level(heard)
  (next_limiter, cleaned) = limiter.stepped(heard, error, level)
  (next_pace, gain) = pace.stepped(error - level, cleaned - level, filter.energy(), filter.window())
  (filter.advanced(gain, played), offset.added(cleaned), next_pace, next_limiter, cleaned)
}
