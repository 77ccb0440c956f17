// Compares takes with the plain version that are long enough for learning to start over.
//
// Starting over magnifies rounding. Its moment depends on the power of a very quiet output, and
// then on the 16th power of what the probe leaves. Even the plain version moves by up to 0.002 if
// it only sums backward. So it's run twice: guided by the package's output, where each sample has
// to be as close as on any other take, and by itself, where the difference has to be far too quiet
// to hear.

import leakremover { SampleRate, Settings, WeightCount }
import random
import /demo/song
import ./report { is_within }
import ./sounds { tone }
import ./takes { Take }
import /tests/plain/plain

// How long a take goes on after the room has changed.
const seconds_after = 13
const tolerance: F32 = 1e-5

// How many decibels the difference has to be under the leak that the weights leave.
const least_margin = 50.0

// How far apart any sample may be when the plain version runs by itself.
const furthest: F32 = 0.002

fn any_tone(edit rng: random.Rng, seconds: Size, rate: Size, level: F64) -> List<F32> {
  tone(100.0 + 1900.0 * rng.float(), level, seconds * rate, rate)
}

// Noise and a tone, through four echoes that change at the second `change`. Half of the takes have
// bursts of another tone for a voice, and half have a microphone that hisses.
fn any_take(seed: Int, rate: SampleRate, weights: WeightCount, change: Size) -> Take {
  seconds = change + seconds_after
  var rng = random.new(seed)
  delay = rng.below(60)
  noise = 0.3 * 0.03.pow(rng.float())
  track = any_tone(edit rng, seconds, rate, 0.3 * rng.float())
    .map(sample => sample + F32(noise * (2.0 * rng.float() - 1.0)))
  echoes = List.filled_by(4, _ => song.Echo { lag: rng.below(64), gain: F32(rng.float() - 0.5) })
  var leak = song.leak(track, echoes, delay)
  for edit sample in leak[change * rate..] { sample *= -0.7 }

  var voice = any_tone(edit rng, seconds, rate, if seed % 2 == 0 { 0.0 } else { 0.3 * rng.float() })
  burst = rng.between(rate / 4, 2 * rate)
  for i in 0..voice.size {
    if i / burst % 2 == 0 { voice[i] = 0.0 }
  }

  hiss = if seed % 4 < 2 { 0.0 } else { 1e-3 * 0.01.pow(rng.float()) }
  recorded = List.filled_by(voice.size, i => voice[i] + leak[i] + F32(hiss * (rng.float() - 0.5)))
  Take.of_recording(Settings { sample_rate: rate, delay, weights }, track, voice, recorded)
}

fn power_of_difference(a: [F32], b: [F32]) -> F64 {
  var sum = 0.0
  for i, sample in a { sum += F64(sample - b[i]).powi(2) }
  sum
}

pub type Verdict = differs | agrees | starts_over_at_once | starts_over_later

pub fn compare(seed: Int, rate: SampleRate, weights: WeightCount, change: Size = 3) -> Verdict {
  drawn = any_take(seed, rate, weights, change)
  Take { settings, track, voice, recorded, output, .. } = drawn
  name = "take {seed}, {settings}"

  guided = plain.run(recorded, track, rate, settings.delay, weights, guide: output)
  if not is_within(name, output, guided.output, tolerance) { return :differs }

  alone = plain.run(recorded, track, rate, settings.delay, weights)
  if not is_within(name, output, alone.output, furthest) { return :differs }

  left = power_of_difference(alone.unfaded, voice)
  margin = 10.0 * (left / power_of_difference(alone.output, output)).log10()
  if not (margin >= least_margin) {
    Console.print("{name}: the difference is only {margin} dB under the leak")
    return :differs
  }

  // Whether the old leak is still being subtracted a second after the change, and the new one is
  // gone at the end.
  (changed, end) = (F64(change), F64(change + seconds_after))
  if drawn.gain(end - 1.0, end) <= 6.0 { return :agrees }
  if drawn.gain(changed + 1.0, changed + 2.0) < 0.0 {
    :starts_over_later
  } else {
    :starts_over_at_once
  }
}

// A third of the takes also have to start over in the `usual` way, or they would show little.
pub fn all_agree(verdicts: [Verdict], usual: Verdict) -> Bool {
  restarts = verdicts.count(verdict => verdict == usual)
  Console.print("{usual.name} in {restarts} of {verdicts.size} takes")
  not verdicts.has(:differs) and restarts >= verdicts.size / 3
}
