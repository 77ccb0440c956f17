// Learns how a backing track leaks into a singer's microphone, and subtracts the predicted leak.

pub module

part block_proofs

must not panic

import ./delay_line { DelayLine }
import ./group_filter { GroupFilter, lookahead }
import ./pace { Pace }
import ./rows { flush, smallest_gain }
import ./sample_filter { SampleFilter }

// Samples a second, from 8,000 up.
pub type SampleRate = pace.SampleRate

// A multiple of 64, from 64 to 16,384.
pub type WeightCount = rows.WeightCount

pub data Settings {
  sample_rate: SampleRate,
  // How many samples pass between playing a sound and its first echo in the recording. Round it
  // down, since an echo that comes sooner can't be removed.
  delay: Size = 0,
  // How many samples of echo are learned, starting at `delay`. The default is 16 ms at 48 kHz.
  weights: WeightCount = 768,
}

// Full scale is 1. Samples may go far over it, but not so far that the filter could overflow.
pub const max_sample: F32 = 1000.0

// Why a block was refused. A bad sample is a NaN, or is further than `max_sample` from zero.
pub type BadBlock =
  | sizes_differ(microphone: Int, track: Int)
  | bad_microphone_sample(at: Int)
  | bad_track_sample(at: Int)

BadBlock is Shown {
  fn text(self) -> Text {
    range = "a number from -{max_sample} to {max_sample}"
    match self {
      :sizes_differ(microphone, track) =>
        "the microphone has {microphone} samples, but the track has {track}"
      :bad_microphone_sample(at) => "microphone sample {at} isn't {range}"
      :bad_track_sample(at) => "track sample {at} isn't {range}"
    }
  }
}

// Smaller samples of the track are inaudible, and are flushed to zero.
const smallest_sample: F32 = 1e-10

// A live microphone never gives this many zeros in a row. A muted one has no leak to subtract, and
// would look like a perfect result, which would put off learning.
const muted_after = 32

// Both make the same predictions, apart from rounding. Groups are faster, but need some delay.
type Filter = by_groups(GroupFilter) | by_samples(SampleFilter)

fn Filter.rows(self) -> Size {
  match self {
    :by_groups(filter) => filter.rows()
    :by_samples(filter) => filter.rows()
  }
}

// Says which samples to clean: those where the track can be heard, and the microphone is on.
type Gate {
  // How long a sound of the track can be heard for, and how much is left of that for its last one.
  reach: Size,
  audible_for: Size = 0,
  zeros_heard: Size = 0,
}

inline fn Gate.admits(edit self, heard: F32, played: F32) -> Bool {
  @zeros_heard = if heard == 0.0 { min(@zeros_heard + 1, muted_after) } else { 0 }
  if played != 0.0 { @audible_for = @reach }
  if @audible_for == 0 { return false }
  @audible_for -= 1
  @zeros_heard < muted_after
}

// Cleans one stream of mono audio. All that it remembers is counted in samples and not in blocks.
pub type Remover { delay: DelayLine, filter: Filter, pace: Pace, gate: Gate }
  where pace.rows() == filter.rows()

// True until the track makes a sound, and again once that's further back than the filter reaches.
pub spec fn Remover.is_idle(self) -> Bool { @gate.audible_for == 0 }

pub fn Remover.new(settings: Settings) -> Remover {
  claim result.is_idle()

  Settings { sample_rate, delay, weights } = settings
  looks_ahead = delay >= lookahead
  line = DelayLine.new(if looks_ahead { delay - lookahead } else { delay })
  Remover {
    gate: Gate { reach: line.size() + (if looks_ahead { lookahead } else { 0 }) + weights },
    delay: line,
    filter: if looks_ahead {
      :by_groups(GroupFilter(weights))
    } else {
      :by_samples(SampleFilter(weights))
    },
    pace: Pace.new(sample_rate, weights),
  }
}

// Subtracts the predicted leak from the next block of the recording, in place. `track` is what was
// played while it was recorded. Blocks can have any size. One that's refused changes nothing.
pub fn Remover.clean(edit self, edit microphone: [F32], track: [F32]) fails BadBlock {
  // Until the track makes a sound, the recording is untouched.
  tested claim if (old self).is_idle() and is_silent(track) {
    identical(microphone, old microphone) and @is_idle()
  }

  tested claim succeeds
    == (microphone.size == track.size and is_audio(old microphone) and is_audio(track))
  tested claim if fails {
    identical(self, old self) and identical(microphone, old microphone)
  }

  tested claim if succeeds {
    went_by_samples(old self, old microphone, track, self, microphone)
  }

  claim never allocates
  claim never frees
  claim terminates

  if microphone.size != track.size { fail :sizes_differ(microphone.size, track.size) }
  if microphone.find_where(is_bad) is some(at) { fail :bad_microphone_sample(at) }
  if track.find_where(is_bad) is some(at) { fail :bad_track_sample(at) }

  @clean_samples(edit microphone, track)
}

pub spec fn is_silent(audio: [F32]) -> Bool {
  every sample in audio { sample == 0.0 }
}

pub spec fn is_audio(audio: [F32]) -> Bool {
  every sample in audio { -1000.0 <= sample <= 1000.0 }
}

fn is_bad(sample: F32) -> Bool { not (sample.abs() <= max_sample) }

simd fn Remover.clean_samples(edit self, edit microphone: [F32], track: [F32]) {
  require microphone.size == track.size

  tested claim if (old self).is_idle() and is_silent(track) {
    identical(microphone, old microphone) and @is_idle()
  }

  tested claim went_by_samples(old self, old microphone, track, self, microphone)

  for i, played in track {
    invariant identical(self, state_after(old self, old microphone, track, i))
    invariant every j in 0..i {
      identical(microphone[j], output_at(old self, old microphone, track, j))
    }

    invariant every j in i..track.size { identical(microphone[j], (old microphone)[j]) }

    microphone[i] = @clean_sample(microphone[i], played)
  }
}

inline fn Remover.clean_sample(edit self, heard: F32, played: F32) -> F32 {
  tested claim if (old self).is_idle() and played == 0.0 { identical(result, heard) and @is_idle() }

  sample = flush(@delay.shift(played), smallest_sample)
  is_admitted = @gate.admits(heard, played)
  match edit @filter {
    :by_groups(filter) => {
      cleaned = if is_admitted { heard - filter.prediction() } else { heard }
      gain = if is_admitted { @pace.gain(cleaned, filter.energy(), filter.window()) } else { 0.0 }
      filter.advance(gain, sample)
      cleaned
    }
    :by_samples(filter) => {
      cleaned = heard - filter.predict(sample)
      if not is_admitted { return heard }
      filter.nudge(flush(@pace.gain(cleaned, filter.energy(), filter.window()), smallest_gain))
      cleaned
    }
  }
}
