// A take that has been cleaned with a search, for tests of what was found and when.

import leakremover { Remover, Settings }
import /demo/song
import ./sounds { bits }

// The delay that was in use from a sample on.
pub data Change { at: Size, delay: Size }

pub data Take { settings: Settings, recorded: List<F32>, cleaned: List<F32>, changes: List<Change> }

// It asks for the delay after every sample, and before the first.
pub fn Take.new(settings: Settings, recorded: [F32], track: [F32]) -> Take {
  var remover = Remover.new(settings), cleaned = copy recorded, changes = List<Change>()
  for at in 0..=recorded.size {
    if remover.delay() != changes.last()?.delay {
      changes.push(Change { at, delay: remover.delay() else panic("a delay is never lost") })
    }

    if at < recorded.size { remover.clean(edit cleaned[at..at + 1], track[at..at + 1]) }
  }

  Take { settings, recorded, cleaned, changes }
}

fn Take.sample_at(self, second: F64) -> Size {
  (second * F64(@settings.sample_rate)).round().to_int_clamped(0, @recorded.size)
}

pub fn Take.second_of(self, change: Change) -> F64 { F64(change.at) / F64(@settings.sample_rate) }

fn Take.told(self) -> Text {
  @changes.map(change => "{change.delay} at {@second_of(change).to_fixed(2)} s").join(", ")
}

// The decibels gained from the second `first` up to the second `last`.
pub fn Take.gain(self, voice: [F32], first: F64, last: F64) -> F64 {
  (start, end) = (@sample_at(first), @sample_at(last))
  song.improvement(voice[start..end], @recorded[start..end], @cleaned[start..end])
}

// The gain in the worst five-second stretch from 10 to 60 seconds.
pub fn Take.worst_gain(self, voice: [F32]) -> F64 {
  var worst = F64.infinity()
  for second in 10..60 by 5 {
    worst = min(worst, @gain(voice, F64(second), F64(second + 5)))
  }

  worst
}

pub fn Take.is_untouched(self, first: F64, last: F64) -> Bool {
  (start, end) = (@sample_at(first), @sample_at(last))
  bits(@recorded[start..end]) == bits(@cleaned[start..end])
}

// The strongest echo's lag, and the seconds between which the delay has to be set for it.
pub data Due { lag: Size, after: F64, by: F64 }

// Whether the delay was set once for each of these and never otherwise, and the recording was
// untouched until the first.
pub fn Take.follows(self, name: Str, echoes: [Due]) -> Bool {
  first = @changes.first()?.at else @recorded.size
  var is_right =
    @changes.size == echoes.size and bits(@recorded[..first]) == bits(@cleaned[..first])
  for i, change in @changes {
    Due { lag, after, by } = echoes.get(i) else break
    (least, most) = (lag - @settings.weights / 4, lag - @settings.weights / 16)
    if not (max(least, 0) <= change.delay <= max(most, 0) and after < @second_of(change) <= by) {
      is_right = false
    }
  }

  Console.print("{name}: [{@told()}]" + if is_right { "" } else { " is wrong for {echoes}" })
  is_right
}

// Whether the retake's own delay was found by this second and never changed, and the output was the
// recording until then, and after that what the delay alone gives from the first sample.
pub fn Take.keeps(self, name: Str, track: [F32], by: F64) -> Bool {
  is_right = @changes is [Change { at, delay }]
    and delay == @settings.delay
    and at <= @sample_at(by)
    and bits(@cleaned) == bits(@recorded[..at] + @given_alone(delay, track, 0)[at..])
  Console.print(
    "{name}: [{@told()}]" + if is_right { "" } else { " doesn't keep {@settings.delay}" }
  )
  is_right
}

// Whether the output since the delay last changed is that of a new remover with that delay alone.
pub fn Take.started_over(self, track: [F32]) -> Bool {
  Change { at, delay } = @changes.last() else return false
  bits(@cleaned[at..]) == bits(@given_alone(delay, track, at))
}

fn Take.given_alone(self, delay: Size, track: [F32], from: Size) -> List<F32> {
  var remover = Remover.new(Settings { ..@settings, delay, longest_delay: none })
  var audio = copy @recorded[from..]
  remover.clean(edit audio, track[from..])
  audio
}

// Whether blocks of this size give the output and the answers that single samples did.
pub fn Take.agrees(self, track: [F32], block: Size, refused_after: [Int] = []) -> Bool {
  var remover = Remover.new(@settings), audio = copy @recorded, refusals = 0
  for start in 0..audio.size by block {
    end = min(start + block, audio.size)
    remover.clean(edit audio[start..end], track[start..end])
    if refused_after.has(end / block) {
      var bad = copy @recorded[start..end]
      bad[100] = F32.nan()
      remover.clean(edit bad, track[start..end]) catch _ { refusals += 1 }
    }

    if remover.delay() != @changes.last_where(change => change.at <= end)?.delay {
      Console.print("in blocks of {block}, the answer after {end} samples is different")
      return false
    }
  }

  is_same = bits(audio) == bits(@cleaned) and refusals == refused_after.size
  Console.print("blocks of {block}, with {refusals} refused, give the same output: {is_same}")
  is_same
}
