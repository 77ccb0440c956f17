import random

fn noise(edit rng: random.Rng, size: Size) -> List<F32> {
  List.filled_by(size, _ => if rng.chance(0.1) { F32(0) } else { F32(rng.float() - 0.5) })
}

// The second block has the end of a frame in it.
test "cutting a block anywhere changes neither the audio nor the remover" {
  var rng = random.new(1)
  var remover = Remover.new(Settings { sample_rate: 8000, delay: each(5, 29), weights: 64 })
  for played in noise(edit rng, each(80, 779)) {
    _ = remover.clean_sample(F32(rng.float() - 0.5), played)
  }

  (microphone, track) = (noise(edit rng, 32), noise(edit rng, 32))
  for cut in 0..=32 {
    (whole, split) = cutting_changes_nothing(remover, microphone, track, cut)
    expect whole == split
  }
}
