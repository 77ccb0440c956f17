// Cleans a recording, and says what came of it: how much was gained, and which delays were used.

import leakremover { Remover, Settings }
import random
import /demo/song
import ./sounds { bits }

// What a new remover makes of a recording that it's given in one block.
pub fn cleaned(settings: Settings, recorded: [F32], track: [F32]) -> List<F32> {
  var remover = Remover.new(settings), audio = copy recorded
  remover.clean(edit audio, track)
  audio
}

// The same, in blocks whose sizes are drawn from `smallest` to `largest`.
pub fn cleaned_in_blocks(
  settings: Settings,
  recorded: [F32],
  track: [F32],
  smallest: Size,
  largest: Size,
) -> List<F32> {
  var remover = Remover.new(settings), audio = copy recorded, rng = random.new(1), start = 0
  while start < audio.size {
    end = min(start + rng.between(smallest, largest), audio.size)
    remover.clean(edit audio[start..end], track[start..end])
    start = end
  }

  audio
}

// The delay that was in use from a sample on.
pub data Change { at: Size, delay: Size }

pub data Take {
  settings: Settings,
  track: List<F32>,
  // All that should be left of the recording, which includes any noise or offset.
  voice: List<F32>,
  recorded: List<F32>,
  output: List<F32>,
  // Each delay that a search set.
  changes: List<Change> = [],
}

// Records a voice and a leak with the demo's hiss, and cleans that.
pub fn Take.new(settings: Settings, track: [F32], voice: [F32], leak: [F32]) -> Take {
  Take.of_recording(settings, track, voice, song.record(voice, leak))
}

// A search goes by single samples, and is asked for the delay before the first and after each. A
// delay alone can't change, so that recording is cleaned in one block.
pub fn Take.of_recording(settings: Settings, track: [F32], voice: [F32], recorded: [F32]) -> Take {
  if settings.longest_delay is none {
    return Take { settings, track, voice, recorded, output: cleaned(settings, recorded, track) }
  }

  var remover = Remover.new(settings), output = copy recorded, changes = List<Change>()
  for at in 0..=recorded.size {
    if remover.delay() != changes.last()?.delay {
      changes.push(Change { at, delay: remover.delay() else panic("a delay is never lost") })
    }

    if at < recorded.size { remover.clean(edit output[at..at + 1], track[at..at + 1]) }
  }

  Take { settings, track, voice, recorded, output, changes }
}

fn Take.sample_at(self, second: F64) -> Size {
  (second * F64(@settings.sample_rate)).round().to_int_clamped(0, @recorded.size)
}

pub fn Take.second_of(self, change: Change) -> F64 { F64(change.at) / F64(@settings.sample_rate) }

fn Take.told(self) -> Text {
  @changes.map(change => "{change.delay} at {@second_of(change).to_fixed(2)} s").join(", ")
}

// The decibels gained from the sample `start` up to the sample `end`.
pub fn Take.gain_in_samples(self, start: Size, end: Size) -> F64 {
  song.improvement(@voice[start..end], @recorded[start..end], @output[start..end])
}

// The decibels gained from the second `first` up to the second `last`.
pub fn Take.gain(self, first: F64, last: F64) -> F64 {
  @gain_in_samples(@sample_at(first), @sample_at(last))
}

// The gain in the worst five-second stretch from the second `first` up to the second `last`.
pub fn Take.worst_gain(self, first: Int = 10, last: Int = 60) -> F64 {
  var worst = F64.infinity()
  for second in first..last by 5 { worst = min(worst, @gain(F64(second), F64(second + 5))) }
  worst
}

pub fn Take.is_untouched(self, first: F64, last: F64) -> Bool {
  (start, end) = (@sample_at(first), @sample_at(last))
  bits(@recorded[start..end]) == bits(@output[start..end])
}

// The strongest echo's lag, and the seconds between which the delay has to be set for it.
pub data Due { lag: Size, after: F64, by: F64 }

// Whether the delay was set once for each of these and never otherwise, and the recording was
// untouched until the first.
pub fn Take.follows(self, name: Str, echoes: [Due]) -> Bool {
  first = @changes.first()?.at else @recorded.size
  var is_right = @changes.size == echoes.size and bits(@recorded[..first]) == bits(@output[..first])
  for i, change in @changes {
    Due { lag, after, by } = echoes.get(i) else break
    (least, most) = (lag - @settings.weights / 4, lag - @settings.weights / 16)
    if not (max(least, 0) <= change.delay <= max(most, 0) and after < @second_of(change) <= by) {
      is_right = false
    }
  }

  Console.print("{name}: [{@told()}]" + if is_right { "" } else { " is wrong for {echoes}" })
  is_right
}

// Like `follows`, where each of the delays is known to the sample.
pub fn Take.answers(self, name: Str, delays: [Size], echoes: [Due]) -> Bool {
  if not @follows(name, echoes) { return false }
  is_right = @changes.map(change => change.delay) == delays
  if not is_right {
    Console.print("{name}: the delays should have been {delays}")
  }

  is_right
}

// Whether the retake's own delay was found by this second and never changed, and the output was the
// recording until then, and after that what the delay alone gives from the first sample.
pub fn Take.keeps(self, name: Str, by: F64) -> Bool {
  is_right = @changes is [Change { at, delay }]
    and delay == @settings.delay
    and at <= @sample_at(by)
    and bits(@output) == bits(@recorded[..at] + @given_alone(delay, 0)[at..])
  Console.print(
    "{name}: [{@told()}]" + if is_right { "" } else { " doesn't keep {@settings.delay}" }
  )
  is_right
}

// Whether the output since the delay last changed is that of a new remover with that delay alone.
pub fn Take.started_over(self) -> Bool {
  Change { at, delay } = @changes.last() else return false
  bits(@output[at..]) == bits(@given_alone(delay, at))
}

fn Take.given_alone(self, delay: Size, from: Size) -> List<F32> {
  cleaned(Settings { ..@settings, delay, longest_delay: none }, @recorded[from..], @track[from..])
}

// Whether blocks of this size give the output and the answers that single samples did.
pub fn Take.agrees(self, block: Size, refused_after: [Int] = []) -> Bool {
  var remover = Remover.new(@settings), audio = copy @recorded, refusals = 0
  for start in 0..audio.size by block {
    end = min(start + block, audio.size)
    remover.clean(edit audio[start..end], @track[start..end])
    if refused_after.has(end / block) {
      var bad = copy @recorded[start..end]
      bad[100] = F32.nan()
      remover.clean(edit bad, @track[start..end]) catch _ { refusals += 1 }
    }

    if remover.delay() != @changes.last_where(change => change.at <= end)?.delay {
      Console.print("in blocks of {block}, the answer after {end} samples is different")
      return false
    }
  }

  is_same = bits(audio) == bits(@output) and refusals == refused_after.size
  Console.print("blocks of {block}, with {refusals} refused, give the same output: {is_same}")
  is_same
}
