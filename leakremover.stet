// Learns how a backing track leaks into a singer's microphone, and subtracts the predicted leak.

pub module

part block_proofs, loudness_proofs, silence_proofs

must not panic

import ./audio
import ./by_samples { Block, Stepper, output_at, resumes, state_after, went_by_samples }
import ./cleaner { Cleaner }
import ./follower { Follower }
import ./rows

// Samples a second, from 8,000 up.
pub type SampleRate = audio.SampleRate

// A multiple of 64, from 64 to 16,384.
pub type WeightCount = rows.WeightCount

pub data Settings {
  sample_rate: SampleRate,
  // How many samples pass between playing a sound and its first echo in the recording. Round it
  // down, since an echo that comes sooner can't be removed.
  delay: Size = 0,
  // The longest delay to expect, up to a second's worth of samples. The remover then finds the
  // delay from the music, and follows it when it jumps. For a retake, give the last take's `delay`
  // too. The room is then learned during the search, and that's kept if the delay proves to be
  // right.
  longest_delay: Size? = none,
  // How many samples of echo are learned, starting at the delay. The default is 16 ms at 48 kHz.
  weights: WeightCount = 768,
} where if longest_delay is some(longest) { delay <= longest <= sample_rate }

// Full scale is 1. Samples may go far over it, but not so far that the filter could overflow.
pub const max_sample: F32 = 1000.0

// Why a block was refused. A bad sample is a NaN, or is further than `max_sample` from zero.
pub type BadBlock =
  | sizes_differ(microphone: Int, track: Int)
  | bad_microphone_sample(at: Int)
  | bad_track_sample(at: Int)

BadBlock is Shown {
  fn text(self) -> Text {
    range = "a number from -{max_sample} to {max_sample}"
    match self {
      :sizes_differ(microphone, track) =>
        "the microphone has {microphone} samples, but the track has {track}"
      :bad_microphone_sample(at) => "microphone sample {at} isn't {range}"
      :bad_track_sample(at) => "track sample {at} isn't {range}"
    }
  }
}

type Mode = given(Cleaner, Size) | searching(Follower)

// Cleans one stream of mono audio. All that it remembers is counted in samples and not in blocks.
pub type Remover { mode: Mode }

// The delay in use, in samples, or none if a search hasn't found it yet. It can be given as the
// delay of the next take.
pub fn Remover.delay(self) -> Size? {
  match @mode {
    :given(_, delay) => delay
    :searching(follower) => follower.delay()
  }
}

// How far it searches, if it does.
pub spec fn Remover.longest_delay(self) -> Int? {
  if @mode is :searching(follower) { follower.longest() } else { none }
}

// For how many samples a sound of the track affects the recording, counting the sound's own.
pub spec fn Remover.reach(self) -> Int {
  match @mode {
    :given(cleaner, _) => cleaner.reach()
    :searching(follower) => follower.reach()
  }
}

// How many more samples of silence it takes for the track's last sound to be out of reach.
pub spec fn Remover.echo_left(self) -> Int {
  claim 0 <= result < @reach()

  match @mode {
    :given(cleaner, _) => cleaner.echo_left()
    :searching(follower) => follower.echo_left()
  }
}

// True until the track makes a sound, and again once that's further back than the filter reaches.
pub spec fn Remover.is_idle(self) -> Bool { @echo_left() == 0 }

// True of any level up to `max_sample` that no sample of the recording has gone over.
pub spec fn Remover.has_heard_at_most(self, level: F32) -> Bool {
  match @mode {
    :given(cleaner, _) => cleaner.has_heard_at_most(level)
    :searching(follower) => follower.has_heard_at_most(level)
  }
}

pub fn Remover.new(settings: Settings) -> Remover {
  claim result.is_idle()
    and result.reach() == (settings.longest_delay else settings.delay) + settings.weights
  claim result.longest_delay() == settings.longest_delay
  claim result.delay() == if settings.longest_delay is none { settings.delay } else { none }
  claim every level: F32 {
    if 0.0 <= level <= max_sample { result.has_heard_at_most(level) }
  }

  Settings { sample_rate, delay, longest_delay, weights } = settings
  hint = if delay > 0 { some(delay) } else { none }
  Remover {
    mode: match longest_delay {
      some(longest) => :searching(Follower(sample_rate, longest, weights, hint))
      none => :given(Cleaner(sample_rate, delay, weights), delay)
    },
  }
}

// Subtracts the predicted leak from the next block of the recording, in place. `track` is what was
// played while it was recorded. Blocks can have any size. One that's refused changes nothing.
pub fn Remover.clean(edit self, edit microphone: [F32], track: [F32]) fails BadBlock {
  // Until the track makes a sound, the recording is untouched.
  claim if (old self).is_idle() and is_silent(track) {
    identical(microphone, old microphone) and @is_idle()
  }

  // It's untouched again from the very sample at which the last sound is out of reach.
  claim every i in 0..min(microphone.size, track.size) {
    if (old self).is_past_echo(track[..i + 1]) { identical(microphone[i], (old microphone)[i]) }
  }

  // It's also untouched until a search has found the delay, which is then never lost.
  claim if @delay() is none {
    identical(microphone, old microphone) and (old self).delay() is none
  }

  // A delay that was given alone stays, and one that's found is at most the longest.
  claim @longest_delay() == (old self).longest_delay()
  claim match @longest_delay() {
    some(longest) => (@delay() else 0) <= longest
    none => @delay() == (old self).delay()
  }

  // Silence uses up the echo, however it's cut into blocks, and each sound renews it.
  claim @reach() == (old self).reach()
  claim if succeeds and is_silent(track) {
    @echo_left() == max((old self).echo_left() - track.size, 0)
  }

  claim if succeeds and track.find_last_where(sample => sample != 0.0) is some(last) {
    @echo_left() == max(@reach() - (track.size - last), 0)
  }

  // No sample comes out more than twice as loud as the recording has been, and none is a NaN.
  claim every level: F32 {
    if succeeds and (old self).has_heard_at_most(level) and is_within(old microphone, level) {
      is_within(microphone, 2.0 * level) and @has_heard_at_most(level)
    }
  }

  claim succeeds == (microphone.size == track.size and is_audio(old microphone) and is_audio(track))
  claim if fails {
    identical(self, old self) and identical(microphone, old microphone)
  }

  claim if succeeds {
    went_by_samples(old self, old microphone, track, self, microphone)
  }

  claim never allocates
  claim never frees
  claim terminates

  if microphone.size != track.size { fail :sizes_differ(microphone.size, track.size) }
  if microphone.find_where(is_bad) is some(at) { fail :bad_microphone_sample(at) }
  if track.find_where(is_bad) is some(at) { fail :bad_track_sample(at) }

  proof echo_dies_away(self, microphone, track)
  proof waits_for_the_delay(self, microphone, track)
  proof never_much_louder(self, microphone, track)
  @clean_samples(edit microphone, track)
}

// Whether no sound is within reach of the last sample of `track`, if that's played next.
pub spec fn Remover.is_past_echo(self, track: [F32]) -> Bool {
  if track.size >= @reach() {
    is_silent(track[track.size - @reach()..])
  } else {
    is_silent(track) and @echo_left() < track.size
  }
}

pub spec fn is_silent(audio: [F32]) -> Bool {
  every sample in audio { sample == 0.0 }
}

pub spec fn is_audio(audio: [F32]) -> Bool {
  every sample in audio { -1000.0 <= sample <= 1000.0 }
}

pub spec fn is_within(audio: [F32], level: F32) -> Bool {
  every sample in audio { sample.abs() <= level }
}

fn is_bad(sample: F32) -> Bool { not (sample.abs() <= max_sample) }

fn Remover.clean_samples(edit self, edit microphone: [F32], track: [F32]) {
  require microphone.size == track.size

  claim went_by_samples(old self, old microphone, track, self, microphone)

  proof goes_as_its_mode(self, microphone, track)
  match edit @mode {
    :given(cleaner, _) => cleaner.clean_samples(edit microphone, track)
    :searching(follower) => follower.clean_samples(edit microphone, track)
  }
}

fn Remover.clean_sample(edit self, heard: F32, played: F32) -> F32 {
  claim if (old self).delay() is none { identical(result, heard) } else { @delay() is not none }
  claim @longest_delay() == (old self).longest_delay()
  claim if @longest_delay() is none { @delay() == (old self).delay() }
  claim if (old self).is_idle() and played == 0.0 { identical(result, heard) and @is_idle() }
  claim @reach() == (old self).reach()
  claim @echo_left()
    == if played == 0.0 { max((old self).echo_left() - 1, 0) } else { @reach() - 1 }
  claim every level: F32 {
    if (old self).has_heard_at_most(level) and heard.abs() <= level {
      @has_heard_at_most(level) and result.abs() <= 2.0 * level
    }
  }

  match edit @mode {
    :given(cleaner, _) => cleaner.clean_sample(heard, played)
    :searching(follower) => follower.clean_sample(heard, played)
  }
}
