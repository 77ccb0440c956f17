// A take that has been cleaned with a search, for tests of what was found and when.

import leakremover { Remover, Settings }
import /demo/song

// The delay that was in use from a sample on.
pub data Change { at: Size, delay: Size }

pub data Take { settings: Settings, recorded: List<F32>, cleaned: List<F32>, changes: List<Change> }

// It asks for the delay after every sample, and before the first.
pub fn Take.new(settings: Settings, recorded: [F32], track: [F32]) -> Take {
  var remover = Remover.new(settings), cleaned = copy recorded, changes = List<Change>()
  for at in 0..=recorded.size {
    if remover.delay() != changes.last()?.delay {
      changes.push(Change { at, delay: remover.delay() else panic("a delay is never lost") })
    }

    if at < recorded.size { remover.clean(edit cleaned[at..at + 1], track[at..at + 1]) }
  }

  Take { settings, recorded, cleaned, changes }
}

fn Take.sample_at(self, second: F64) -> Size {
  (second * F64(@settings.sample_rate)).round().to_int_clamped(0, @recorded.size)
}

pub fn Take.second_of(self, change: Change) -> F64 { F64(change.at) / F64(@settings.sample_rate) }

// The decibels gained from the second `first` up to the second `last`.
pub fn Take.gain(self, voice: [F32], first: F64, last: F64) -> F64 {
  (start, end) = (@sample_at(first), @sample_at(last))
  song.improvement(voice[start..end], @recorded[start..end], @cleaned[start..end])
}

pub fn Take.is_untouched(self, first: F64, last: F64) -> Bool {
  (start, end) = (@sample_at(first), @sample_at(last))
  are_same(@recorded[start..end], @cleaned[start..end])
}

// The strongest echo's lag, and the seconds between which the delay has to be set for it.
pub data Due { lag: Size, after: F64, by: F64 }

// Whether the delay was set once for each of these and never otherwise, and the recording was
// untouched until the first.
pub fn Take.follows(self, name: Str, echoes: [Due]) -> Bool {
  told = @changes.map(change => "{change.delay} at {@second_of(change).to_fixed(2)} s").join(", ")
  first = @changes.first()?.at else @recorded.size
  var is_right = @changes.size == echoes.size and are_same(@recorded[..first], @cleaned[..first])
  for i, change in @changes {
    Due { lag, after, by } = echoes.get(i) else break
    (least, most) = (lag - @settings.weights / 4, lag - @settings.weights / 16)
    if not (max(least, 0) <= change.delay <= max(most, 0) and after < @second_of(change) <= by) {
      is_right = false
    }
  }

  Console.print("{name}: [{told}]" + if is_right { "" } else { " is wrong for {echoes}" })
  is_right
}

pub fn are_same(a: [F32], b: [F32]) -> Bool {
  a.map(sample => sample.bits()) == b.map(sample => sample.bits())
}
