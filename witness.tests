import ./spectrum { Whitener }
import /tests/helpers/sounds { noise }

const count = 64
const size = count * lanes
const length = 12 * size

fn note(speed: F64) -> List<F32> { List.filled_by(length, i => F32((speed * F64(i)).sin())) }

fn mix(a: [F32], gain: F32, b: [F32], other_gain: F32) -> List<F32> {
  List.filled_by(length, i => gain * a[i] + other_gain * b[i])
}

fn witnessed(microphone: [F32], track: [F32]) -> Witness {
  var whitener = Whitener.new(count), heard = Spectrum.new(count), played = Spectrum.new(count)
  var witness = Witness.new(0)
  for start in 0..length by size {
    whitener.whiten(edit heard, microphone[start..start + size], :microphone)
    whitener.whiten(edit played, track[start..start + size], :track)
    witness.hear(heard, played, Edges { bass_end: 38, treble_start: 384 })
  }

  witness
}

test "an echo's strength follows its gain, even behind a loud note" {
  gain = each(F32(0.01), F32(-0.5), F32(4))
  witness =
    witnessed(mix(noise(1, length), gain, note(0.5), each(F32(0), F32(2))), noise(1, length))
  expect (witness.strength(:wide) / gain.abs() - 1.0).abs() < 0.01 and witness.score() * gain > 0.0
  expect witness.votes == 12.0 * most_vote and witness.completeness().wide > 0.8
}

test "another sound gets the votes of chance, and a burst of the track adds only a frame's" {
  var microphone = noise(2, length)
  chance = witnessed(microphone, noise(1, length))
  expect 0.4 < chance.votes / chance.frames < 1.2 and chance.strength(:wide) < 0.03

  microphone[..size].copy_from(mix(noise(1, length), 100.0, noise(1, length), 0.0)[..size])
  expect witnessed(microphone, noise(1, length)).votes <= chance.votes + most_vote
}

test "a recording that has only one of the track's notes is far from complete" {
  witness =
    witnessed(mix(note(0.5), 1.0, noise(2, length), 1e-3), mix(note(0.5), 1.0, note(0.9), 1.0))
  expect witness.completeness().wide < 0.1
}

test "a speaker that can't play the bass is still complete" {
  witness =
    witnessed(mix(note(0.5), 1.0, noise(2, length), 1e-3), mix(note(0.5), 1.0, note(0.1), 1.0))
  expect witness.completeness().wide > 0.6
}

test "an echo with no treble has its strength, and is complete, only in the narrow band" {
  low = mix(note(0.5), 1.0, note(1.5), 1.0)
  witness = witnessed(mix(low, 0.5, noise(2, length), 1e-4), mix(low, 1.0, note(2.8), 1.0))
  expect (witness.strength(:narrow) / 0.5 - 1.0).abs() < 0.05 and witness.strength(:wide) < 0.05
  expect witness.completeness().narrow > 0.6 and witness.completeness().wide < 0.1
}

test "frames don't count if either sound is silent" {
  silence = List.filled(length, F32(0))
  expect witnessed(silence, noise(1, length)) == Witness.new(0)
  expect witnessed(noise(1, length), silence) == Witness.new(0)
  expect Witness.new(0).strength(:wide) == 0.0 and Witness.new(0).completeness().wide == 0.0
}
