// Cleans at the delay that a search has found, and starts over whenever that changes.

import ./by_samples { Block, Stepper, resumes, state_after, went_by_samples }
import ./cleaner { Cleaner }
import ./gate { Gate }
import ./pace { SampleRate }
import ./rows { WeightCount }
import ./search { Search }
import ./tape { lookahead }

pub type Follower {
  sample_rate: SampleRate,
  search: Search,
  // Each has one kind of filter, so that any delay can be used without allocating.
  cleaner: Cleaner,
  spare: Cleaner,
  // The gate of the longest delay, which says when the recording is sure to be untouched.
  gate: Gate,
}
  claim have_room(@cleaner, @spare, @search.longest())
  claim @gate.reach == @search.longest() + @cleaner.weights()
  claim @cleaner.reach() <= @gate.reach and @cleaner.echo_left() <= @gate.audible_for

// Whether one or the other can be restarted with each delay up to the longest.
spec fn have_room(a: Cleaner, b: Cleaner, longest: Int) -> Bool {
  a.weights() == b.weights()
    and a.is_by_groups() != b.is_by_groups()
    and longest <= if a.is_by_groups() { a.delays().1 } else { b.delays().1 }
}

pub fn Follower.new(sample_rate: SampleRate, longest: Size, weights: WeightCount) -> Follower {
  require longest <= sample_rate

  Follower {
    sample_rate,
    search: Search.new(sample_rate, longest, weights),
    cleaner: Cleaner.new(sample_rate, 0, weights),
    spare: Cleaner.new(sample_rate, max(longest, lookahead), weights),
    gate: Gate.new(longest + weights),
  }
}

pub fn Follower.delay(self) -> Size? { @search.delay }

pub spec fn Follower.longest(self) -> Int { @search.longest() }

pub spec fn Follower.reach(self) -> Int { @gate.reach }

pub spec fn Follower.echo_left(self) -> Int { @gate.audible_for }

pub spec fn Follower.has_heard_at_most(self, level: F32) -> Bool {
  @cleaner.has_heard_at_most(level)
}

// The search goes first, as far as the sample at which the delay changes, and the cleaner follows.
pub fn Follower.clean_samples(edit self, edit microphone: [F32], track: [F32]) {
  require microphone.size == track.size

  claim went_by_samples(old self, old microphone, track, self, microphone)

  var start: Size = 0
  while start < track.size {
    before = @search.delay
    var end = start
    while end < track.size and @search.delay == before {
      @search.hear(microphone[end], track[end])
      _ = @gate.admits(microphone[end], track[end])
      end += 1
    }

    if before is not none {
      @cleaner.clean_samples(edit microphone[start..end], track[start..end])
    }

    @follow(before)
    start = end
  }
}

pub fn Follower.clean_sample(edit self, heard: F32, played: F32) -> F32 {
  before = @search.delay
  @search.hear(heard, played)
  _ = @gate.admits(heard, played)
  output = if before is none { heard } else { @cleaner.clean_sample(heard, played) }
  @follow(before)
  output
}

fn Follower.follow(edit self, before: Size?) {
  delay = @search.delay else return
  if delay == before { return }
  if @cleaner.is_by_groups() != (delay >= lookahead) { swap(edit @cleaner, edit @spare) }
  @cleaner.restart(@sample_rate, delay)
}

// A claim can't call a method that edits, so this makes the call on a copy.
pub Follower is Stepper {
  fn stepped(take self, heard: F32, played: F32) -> (Follower, F32) {
    claim never panics
    claim terminates

    output = @clean_sample(heard, played)
    (self, output)
  }
}
