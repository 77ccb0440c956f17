// Cleans at the delay that a search has found, and starts over whenever that changes.
//
// A retake learns at its hint meanwhile. Nothing is subtracted until the search has found an echo,
// since the singer may have put on headphones.

import ./audio { SampleRate }
import ./by_samples { Block, Stepper, output_at, resumes, state_after, went_by_samples }
import ./cleaner { Cleaner }
import ./gate { Gate }
import ./rows { WeightCount }
import ./search { Search }
import ./tape { lookahead }

pub type Follower {
  sample_rate: SampleRate,
  search: Search,
  // Each has one kind of filter, so that any delay can be used without allocating.
  cleaner: Cleaner,
  spare: Cleaner,
  // The gate of the longest delay, which says when the recording is sure to be untouched.
  gate: Gate,
}
  claim have_room(@cleaner, @spare, @search.longest)
  claim @gate.reach == @search.longest + @cleaner.weights()
  claim @cleaner.reach() <= @gate.reach and @cleaner.echo_left() <= @gate.audible_for
  claim if @search.learning_delay() is none { @cleaner.echo_left() == 0 }

// Whether one or the other can be restarted with each delay up to the longest.
spec fn have_room(a: Cleaner, b: Cleaner, longest: Int) -> Bool {
  a.weights() == b.weights()
    and a.is_by_groups() != b.is_by_groups()
    and longest <= if a.is_by_groups() { a.delays().longest } else { b.delays().longest }
}

pub fn Follower.new(
  sample_rate: SampleRate,
  longest: Size,
  weights: WeightCount,
  hint: Size?,
) -> Follower {
  require (hint else 0) <= longest <= sample_rate

  var cleaner = Cleaner.new(sample_rate, 0, weights)
  var spare = Cleaner.new(sample_rate, max(longest, lookahead), weights)
  follow(edit cleaner, edit spare, sample_rate, none, hint)
  Follower {
    sample_rate,
    search: Search.new(sample_rate, longest, weights, hint),
    cleaner,
    spare,
    gate: Gate.new(longest + weights),
  }
}

pub fn Follower.delay(self) -> Size? { @search.delay }

pub spec fn Follower.longest(self) -> Int { @search.longest }

pub spec fn Follower.reach(self) -> Int { @gate.reach }

pub spec fn Follower.echo_left(self) -> Int { @gate.audible_for }

pub spec fn Follower.has_heard_at_most(self, level: F32) -> Bool {
  @cleaner.has_heard_at_most(level)
}

pub fn Follower.clean_samples(edit self, edit microphone: [F32], track: [F32]) {
  require microphone.size == track.size

  claim went_by_samples(old self, old microphone, track, self, microphone)

  spec block = Block { start: self, heard: microphone, played: track }
  var at: Size = 0
  while at < track.size {
    invariant block.got_to(at, self, microphone)

    proof resumes(block, at, track.size, self, microphone)
    at += @clean_run(edit microphone[at..], track[at..])
  }
}

// Cleans as far as the sample at which the delay changes, and returns the number of samples. The
// search goes through all of them first, so that the cleaner can then go by groups.
fn Follower.clean_run(edit self, edit microphone: [F32], track: [F32]) -> Size {
  require microphone.size == track.size, track.size > 0

  spec block = Block { start: old self, heard: old microphone, played: track }
  claim result > 0 and block.got_to(result, self, microphone)

  (is_found, before) = (@search.delay is not none, @search.learning_delay())
  count = listen(edit @search, edit @gate, microphone, track)
  proof parts_go_alone(old self, microphone, track, count)
  if is_found {
    proof resumes(
      Block { start: @cleaner, heard: microphone, played: track },
      0,
      count,
      @cleaner,
      microphone,
    )
    @cleaner.clean_samples(edit microphone[..count], track[..count])
  } else if before is not none {
    @cleaner.learn(microphone[..count], track[..count])
  }

  follow(edit @cleaner, edit @spare, @sample_rate, before, @search.learning_delay())
  count
}

fn listen(edit search: Search, edit gate: Gate, microphone: [F32], track: [F32]) -> Size {
  require microphone.size == track.size, track.size > 0

  claim 0 < result <= track.size and keeps_delay(old search, microphone, track, result)
  claim identical(search, state_after(old search, microphone, track, result))
  claim identical(gate, (old gate).after(microphone, track, result))

  before = search.delay
  var count: Size = 0
  while count < track.size and search.delay == before {
    invariant identical(search, state_after(old search, microphone, track, count))

    search.hear(microphone[count], track[count])
    _ = gate.admits(microphone[count], track[count])
    count += 1
  }

  count
}

pub fn Follower.clean_sample(edit self, heard: F32, played: F32) -> F32 {
  (is_found, before) = (@search.delay is not none, @search.learning_delay())
  @search.hear(heard, played)
  _ = @gate.admits(heard, played)
  cleaned = if before is none { heard } else { @cleaner.clean_sample(heard, played) }
  follow(edit @cleaner, edit @spare, @sample_rate, before, @search.learning_delay())
  if is_found { cleaned } else { heard }
}

// Starts over if the delay has changed.
fn follow(edit cleaner: Cleaner, edit spare: Cleaner, rate: SampleRate, before: Size?, now: Size?) {
  proved require have_room(cleaner, spare, now else 0)

  delay = now else return
  if delay == before { return }
  if cleaner.is_by_groups() != (delay >= lookahead) { swap(edit cleaner, edit spare) }
  cleaner.restart(rate, delay)
}

// Whether each of the first `count` samples meets the delay that the search started with.
spec fn keeps_delay(start: Search, microphone: [F32], track: [F32], count: Int) -> Bool {
  0 <= count <= microphone.size and count <= track.size and every i in 0..count {
    state_after(start, microphone, track, i).delay == start.delay
  }
}

// Until the delay changes, each part goes through the states that it would by itself.
proof fn parts_go_alone(start: Follower, microphone: [F32], track: [F32], count: Int) {
  require keeps_delay(start.search, microphone, track, count)

  claim every i in 0..count {
    spec state = state_after(start, microphone, track, i)
    spec steps = if start.search.learning_delay() is none { 0 } else { i }
    identical(state.search, state_after(start.search, microphone, track, i))
      and state.search.hint == start.search.hint
      and identical(state.gate, start.gate.after(microphone, track, i))
      and identical(state.cleaner, state_after(start.cleaner, microphone, track, steps))
      and identical(state.spare, start.spare)
      and state.sample_rate == start.sample_rate
  }
}

// So long as a retake answers with none or its hint, the search costs it nothing that it has
// learned. From when the hint is upheld, the output is what its cleaner would give with no search
// at all.
pub proof fn retake_loses_nothing(start: Follower, microphone: [F32], track: [F32]) {
  require microphone.size == track.size, start.search.hint is not none
  require every i in 0..track.size + 1 {
    spec delay = state_after(start, microphone, track, i).delay()
    delay is none or delay == start.search.hint
  }

  claim every i in 0..track.size + 1 {
    spec state = state_after(start, microphone, track, i)
    state.search.hint == start.search.hint
      and identical(state.cleaner, state_after(start.cleaner, microphone, track, i))
  }

  claim every i in 0..track.size {
    if state_after(start, microphone, track, i).delay() is not none {
      identical(
        output_at(start, microphone, track, i),
        output_at(start.cleaner, microphone, track, i),
      )
    }
  }
}

// A claim can't call a method that edits, so this makes the call on a copy.
pub Follower is Stepper {
  fn stepped(take self, heard: F32, played: F32) -> (Follower, F32) {
    claim never panics
    claim terminates

    output = @clean_sample(heard, played)
    (self, output)
  }
}
