import random

// Cleans a noise's echo, with an offset, and returns the output.
fn Cleaner.play(edit self, seed: Int, size: Size) -> List<F32> {
  var rng = random.new(seed)
  track = List.filled_by(size + 40, _ => F32(rng.float() - 0.5))
  var audio = track[..size].map(sample => 0.5 * sample + 0.01)
  @clean_samples(edit audio, track[40..])
  audio
}

test "a restart leaves nothing of what went before" {
  (before, after) = each((5, 0), (0, 23), (31, 24), (24, 31))
  var cleaner = Cleaner.new(8000, before, 64)
  _ = cleaner.play(1, each(2501, 2510))
  cleaner.restart(8000, after)
  expect cleaner == Cleaner.new(8000, after, 64)
}

test "a cleaner with room for a longer delay gives what a new one does" {
  delay = each(24, 37, 1000)
  var used = Cleaner.new(8000, 1000, 64), fresh = Cleaner.new(8000, delay, 64)
  _ = used.play(1, 2501)
  used.restart(8000, delay)
  expect used.play(2, 4000) == fresh.play(2, 4000)
}

test "learning leaves the cleaner as cleaning does" {
  var rng = random.new(1), learner = Cleaner.new(8000, each(5, 29), 64)
  track =
    List.filled_by(each(0, 1, scratch_size, scratch_size + 1, 2501), _ => F32(rng.float() - 0.5))
  var audio = track.map(_ => F32(rng.float() - 0.5)), cleaner = copy learner
  learner.learn(audio, track)
  cleaner.clean_samples(edit audio, track)
  expect learner == cleaner
}
