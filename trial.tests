import ./echoes { correlated, count, last_lag, six_frames, size }
import ./spectrum { Whitener }
import /tests/helpers/sounds { echoed }

fn heard_in(echoes: [(Int, F64)]) -> Correlation {
  correlated(echoed(six_frames(1), echoes), six_frames(1))
}

fn Trial.lags(self) -> List<Size?> { seats.map(seat => @lag(seat)) }

// Picks the peaks of one room, and tries them on other audio in another.
fn winner(picked: [(Int, F64)], tried: [(Int, F64)], delay: Size?, last: Win? = none) -> Win? {
  correlation = heard_in(picked)
  (track, microphone) = (six_frames(2), echoed(six_frames(2), tried))
  var trial = Trial.new(correlation, delay, 64), whitener = Whitener.new(count)
  var heard = Spectrum.new(count), played = Spectrum.new(count)
  for start in 2 * size..=5 * size by size / 2 {
    whitener.whiten(edit heard, microphone[start..start + size], :microphone)
    for seat in seats {
      lag = trial.lag(seat) else continue
      whitener.whiten(edit played, track[start - lag..start - lag + size], :track)
      trial.hear(seat, heard, played, Edges { bass_end: 0, treble_start: size / 16 })
    }
  }

  trial.winner(7, last, correlation)
}

// A later echo has been heard for less of this short take, which lowers its score.
test "the rivals are the three highest peaks that the delay doesn't cover" {
  correlation = heard_in([(88, 0.35), (600, 0.5), (1112, -0.5), (1624, 0.42)])
  expect Trial.new(correlation, none, 64).lags() == [none, 600, 1112, 88]
  expect Trial.new(correlation, each(569, 600), 64).lags() == [600, 1112, 88, 1624]
  expect Trial.new(correlation, each(568, 601), 64).lag(:rival(top)) == 600
}

test "nothing is tried while the delay covers the only peak" {
  expect Trial.new(heard_in([(600, 0.5)]), 592, 64) == Trial.empty(last_lag)
}

test "a trial is upset by a new peak, but not by its own changing places" {
  (before, after) = (heard_in([(100, 0.5), (1100, 0.45)]), heard_in([(100, 0.45), (1100, 0.5)]))
  newer = Trial.new(after, none, 64)
  expect not Trial.new(before, none, 64).is_upset_by(newer, after)
  expect Trial.new(heard_in([(100, 0.5)]), none, 64).is_upset_by(newer, after)
  expect Trial.empty(last_lag).is_upset_by(newer, after)
}

test "the strongest echo in the trial wins, whichever was picked first" {
  expect winner([(100, 0.5), (1100, 0.45)], [(100, 0.3), (1100, 0.5)], none)
    == Win { lag: 1100, credit: 4 }
}

test "a peak that has gone, or changed its sign, doesn't win" {
  expect winner([(100, 0.5)], each([(900, 0.5)], [(100, -0.5)], [(100, 0.0)]), none) is none
}

test "a rival has to be clearly stronger than the holder" {
  picked = [(100, 0.45), (1100, 0.5)]
  expect winner(picked, [(100, 0.44), (1100, 0.5)], 92) is none
  expect winner(picked, [(100, 0.35), (1100, 0.5)], 92) == Win { lag: 1100, credit: 3 }
  expect winner(picked, [(100, 0.2), (1100, 0.5)], 92) == Win { lag: 1100, credit: 4 }
}

test "the last winner keeps its credit against one that's about as strong" {
  (picked, last) = ([(100, 0.5), (1100, 0.45)], Win { lag: 102, credit: 1 })
  expect winner(picked, [(100, 0.45), (1100, 0.5)], none, last) == Win { lag: 100, credit: 5 }
  expect winner(picked, [(100, 0.3), (1100, 0.5)], none, last) == Win { lag: 1100, credit: 4 }
}
