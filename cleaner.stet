// Learns and subtracts the leak at a delay that's known.

part whole_groups

import ./audio { SampleRate }
import ./by_samples { Block, Stepper, resumes, state_after, went_by_samples }
import ./delay_line { DelayLine }
import ./gate { Gate }
import ./group_filter { GroupFilter, Running, Sums, no_sums }
import ./limiter { Limiter }
import ./offset { Offset }
import ./pace { Pace, Sample }
import ./rows { Row, WeightCount, flush, flush_gain, lanes, smallest_sample }
import ./sample_filter { SampleFilter }
import ./tape { Place, group, lookahead }

// How many samples are copied to the stack at a time, to be learned from.
const scratch_size = 256

// Both make the same predictions, apart from rounding. Groups are faster, but need some delay.
type Filter = by_groups(GroupFilter) | by_samples(SampleFilter, DelayLine)

fn Filter.rows(self) -> Size {
  match self {
    :by_groups(filter) => filter.rows()
    :by_samples(filter, _) => filter.rows()
  }
}

pub type Cleaner {
  filter: Filter,
  offset: Offset,
  pace: Pace,
  gate: Gate,
  pub readonly limiter: Limiter,
} where pace.rows() == filter.rows()

pub fn Cleaner.weights(self) -> Size { @pace.rows() * lanes }

pub spec fn Cleaner.reach(self) -> Int { @gate.reach }

pub spec fn Cleaner.echo_left(self) -> Int {
  claim 0 <= result < @reach()

  @gate.audible_for
}

pub spec fn Cleaner.has_heard_at_most(self, level: F32) -> Bool {
  @limiter.has_heard_at_most(level)
}

pub fn Cleaner.new(sample_rate: SampleRate, delay: Size, weights: WeightCount) -> Cleaner {
  Cleaner {
    filter: if delay >= lookahead {
      :by_groups(GroupFilter(delay, weights))
    } else {
      :by_samples(SampleFilter(weights), DelayLine(delay))
    },
    gate: Gate.new(delay + weights),
    offset: Offset.new(sample_rate),
    pace: Pace.new(sample_rate, weights),
    limiter: Limiter.new(sample_rate),
  }
}

pub spec data Delays { shortest: Int, longest: Int }

// The delays that it can be restarted with. They're for the kind of filter that it was made with,
// and go up to at least the delay that it was made with.
pub spec fn Cleaner.delays(self) -> Delays {
  match @filter {
    :by_groups(filter) => Delays { shortest: lookahead, longest: filter.room() }
    :by_samples(_, _) => Delays { shortest: 0, longest: lookahead - 1 }
  }
}

pub fn Cleaner.is_by_groups(self) -> Bool { @filter is :by_groups(_) }

pub spec fn Cleaner.is_made_like(self, other: Cleaner) -> Bool {
  @weights() == other.weights()
    and @is_by_groups() == other.is_by_groups()
    and @delays() == other.delays()
}

// Forgets everything, without allocating. It then gives just what a new cleaner would.
pub fn Cleaner.restart(edit self, sample_rate: SampleRate, delay: Size) {
  proved require @delays().shortest <= delay <= @delays().longest

  claim @is_made_like(old self) and @reach() == delay + @weights() and @echo_left() == 0
  claim every level: F32 {
    if 0.0 <= level <= 1000.0 { @has_heard_at_most(level) }
  }

  claim never panics

  match edit @filter {
    :by_groups(filter) => filter.restart(delay)
    :by_samples(filter, line) => {
      filter.restart()
      line = DelayLine(delay)
    }
  }

  @gate = Gate.new(delay + @weights())
  @offset = Offset.new(sample_rate)
  @pace.restart()
  @limiter = Limiter.new(sample_rate)
}

pub simd fn Cleaner.clean_samples(edit self, edit microphone: [F32], track: [F32]) {
  require microphone.size == track.size

  claim went_by_samples(old self, old microphone, track, self, microphone)

  spec block = Block { start: self, heard: microphone, played: track }
  var at: Size = 0
  loop {
    // Groups or not, the samples before `at` are as if they'd been cleaned one at a time.
    invariant block.got_to(at, self, microphone)

    proof resumes(block, at, track.size, self, microphone)
    if track.size - at >= group
        and edit @filter is :by_groups(filter)
        and filter.is_between_groups() {
      at += clean_groups(
        edit filter,
        edit @offset,
        edit @pace,
        edit @gate,
        edit @limiter,
        edit microphone[at..],
        track[at..],
      )
    }

    prove block.got_to(at, self, microphone)
    if at >= track.size { return }
    microphone[at] = @clean_sample(microphone[at], track[at])
    at += 1
  }
}

// Learns just what cleaning would, but leaves the recording as it is.
pub fn Cleaner.learn(edit self, microphone: [F32], track: [F32]) {
  require microphone.size == track.size

  claim identical(self, state_after(old self, microphone, track, track.size))

  var scratch = [F32(0); scratch_size], at: Size = 0
  while at < track.size {
    invariant at <= track.size and identical(self, state_after(old self, microphone, track, at))

    count = min(scratch_size, track.size - at)
    scratch[..count].copy_from(microphone[at..at + count])
    prove every i in 0..count + 1 {
      identical(
        state_after(self, scratch[..count], track[at..at + count], i),
        state_after(old self, microphone, track, at + i),
      )
    }

    @clean_samples(edit scratch[..count], track[at..at + count])
    at += count
  }
}

pub inline fn Cleaner.clean_sample(edit self, heard: F32, played: F32) -> F32 {
  claim if (old self).echo_left() == 0 and played == 0.0 { identical(result, heard) }
  claim @reach() == (old self).reach() and @is_made_like(old self)
  claim @echo_left()
    == if played == 0.0 { max((old self).echo_left() - 1, 0) } else { @reach() - 1 }
  claim every level: F32 {
    if (old self).has_heard_at_most(level) and heard.abs() <= level {
      @has_heard_at_most(level) and result.abs() <= 2.0 * level
    }
  }

  claim if old @filter is :by_groups(filter)
      and (old @gate).stepped(heard, played) is (gate, true) {
    admitted(filter, old @offset, old @pace, old @limiter, heard, played)
        is (next, offset, pace, limiter, cleaned)
      and identical(self, joined(next, offset, pace, gate, limiter))
      and identical(result, cleaned)
  }

  is_admitted = @gate.admits(heard, played)
  match edit @filter {
    :by_groups(filter) => {
      (predicted, energy) = (filter.prediction(), filter.energy())
      (output, gain) = if is_admitted {
        subtract(edit @offset, edit @pace, edit @limiter, heard, predicted, energy, filter.window())
      } else {
        (heard, F32(0))
      }

      filter.advance(gain, played)
      output
    }
    :by_samples(filter, line) => {
      predicted = filter.predict(flush(line.shift(played), smallest_sample))
      if not is_admitted { return heard }
      energy = filter.energy()
      (output, gain) =
        subtract(edit @offset, edit @pace, edit @limiter, heard, predicted, energy, filter.window())
      filter.nudge(flush_gain(gain))
      output
    }
  }
}

// Takes either filter's prediction off a sample that the gate admits. Returns the output, and the
// gain for that filter's nudge.
inline fn subtract(
  edit offset: Offset,
  edit pace: Pace,
  edit limiter: Limiter,
  heard: F32,
  predicted: F32,
  energy: F32,
  window: [Row],
) -> (F32, F32) {
  require window.size == pace.rows()

  error = heard - predicted
  level = offset.level(heard)
  output = limiter.output(heard, error, level)
  sample = Sample { predicted, error: error - level, output: output - level }
  gain = pace.gain(sample, energy, window)
  offset.add(output)
  (output, gain)
}

// A claim can't call a method that edits, so this makes the call on a copy.
pub Cleaner is Stepper {
  fn stepped(take self, heard: F32, played: F32) -> (Cleaner, F32) {
    claim never panics
    claim terminates

    output = @clean_sample(heard, played)
    (self, output)
  }
}
