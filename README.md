# leakremover

When a singer practices over loudspeakers, the microphone picks up the backing track too. This package learns how the track leaks in, and subtracts the predicted leak from the recording. It's a normalized least-mean-squares filter that uses vector instructions, and it can find the playback delay from the music itself. So far it has only been tried on synthesized audio.

## Using it

Add it with `stet add PATH/TO/THIS/FOLDER audio/leakremover`. Make one `Remover` for each take, and give it each block of the recording with the block of track that was played meanwhile.

```stet
import audio/leakremover { Remover, Settings }
import random

const second = 48_000
const block = 480

fn decibels(audio: [F32]) -> Text {
  power = audio.sum(sample => F64(sample).powi(2)) / F64(audio.size)
  (10.0 * power.log10()).to_fixed(0)
}

fn main() {
  // The track is five seconds of noise. The microphone hisses, and hears it 2,500 samples late.
  var rng = random.new(1)
  track = List.filled_by(5 * second, _ => F32(0.2 * rng.normal()))
  var microphone = List.filled_by(track.size, _ => F32(0.001 * rng.normal()))
  for i in 2500..track.size { microphone[i] += 0.5 * track[i - 2500] }
  Console.print("before: {decibels(microphone.last_items(second))} dB")

  // An app would make each call of `clean` in its audio callback. The block is cleaned in place.
  var remover = Remover.new(Settings { sample_rate: second, longest_delay: 24_000 })
  for start in 0..track.size by block {
    remover.clean(edit microphone[start..start + block], track[start..start + block])
  }

  Console.print("after: {decibels(microphone.last_items(second))} dB")
  match remover.delay() {
    some(samples) => Console.print("the delay is {samples} samples")
    none => Console.print("not found yet")
  }
}
```

By the last second only the hiss is left, so it prints:

```text
before: -20 dB
after: -60 dB
the delay is 2404 samples
```

Audio is mono, with a full scale of 1. Blocks can have any size, and cleaning adds no latency. `clean` fails with a `BadBlock` if the two blocks differ in size, or if a sample isn't a number from -1000 to 1000. Mend such a block and hand it over again. If you skip it, the next `delay + weights` samples can come out worse than they went in.

| Setting | Default | Meaning |
|-|-|-|
| `sample_rate` | | Samples a second, from 8,000 up. |
| `delay` | 0 | Samples from playing a sound to its first echo in the recording. |
| `longest_delay` | none | The longest delay to search for, from 0 to `sample_rate`. |
| `weights` | 768 | Samples of echo that are learned after the delay. A multiple of 64, up to 16,384. |

A setting that's out of range is a compile error or a panic, and so is a `delay` that's over the `longest_delay`.

Only echoes from `delay` to `delay + weights` samples late are removed. That *span* is 16 ms by default, at 48 kHz. Use more weights if the room echoes for long, though learning is then slower. There are three ways to set the delay:

- **For a search, give a `longest_delay`.** The recording is untouched until the strongest echo has been found, which takes about a second with drums. The delay is then set an eighth of the weights before it, or to 0. If that echo leaves the first half of the span, the delay follows in two or three seconds. Each time the delay is set, cleaning starts over, as with a new `Remover`.
- **For a retake, give the last take's delay too,** as in `delay: last.delay() else 0`. The room is then learned during the search, so a short count-in isn't wasted. That delay and what was learned are kept if the strongest echo is in the first half of the span, even past the longest delay. Otherwise the search sets another. Until the echo is found, the recording is untouched and `delay()` is none, since the singer may have put on headphones. A delay of 0 is a search alone.
- **If you know the delay, give it alone.** Use the device's input and output latency added together, less a millisecond or two. There's then no search, so a wrong delay loses the take.

**Turn off the microphone's noise gate and compressor,** and have muting give exact zeros. Otherwise the leak isn't learned, or what was learned is lost. A constant offset does no harm, and stays in the output.

**Hand over the track at its full level,** even if your app plays it quietly into loud speakers. A leak at 5 times the track's level is still learned well, at 15 times slowly, and at 50 times hardly at all.

## The demo and the benchmark

    stet build demo/main.stet -o tmp/demo
    tmp/demo tmp/song

The demo synthesizes three minutes of band, voice and room at 48 kHz, finds the delay, cleans the song, and saves before.wav and after.wav in tmp/song. The leak goes down by about 17 dB while the singer sings. Here and below, any damage to the voice is counted against that gain.

    stet build bench/main.stet -o tmp/bench
    tmp/bench
    tmp/bench 48000 9000 768 64 512 24000

The first run is given the delay. It cleans such a song in 0.3 to 0.6 seconds on one core of a recent Xeon, with about 49 KB. That takes half as long again without AVX-512, and 1.7 times as long with a delay under 24. The second run searches up to 24,000 samples, which takes about twice as long and 1.4 MB. Its slowest block of 64 samples takes about 0.04 ms, of the 1.33 ms that it plays for. A search of a whole second at 192 kHz holds 8.4 MB.

## Limits

The filter learns when nobody is singing: in the introduction, and in each breath. It all but stops while the output is far louder than in the cleanest moment so far, so what was learned lasts through a long phrase. Most of the limits follow from that. The common ones come first.

### In most rooms

- Echoes after the span mostly stay. A room whose tail is 10 dB under the direct sound leaves the leak about 8 dB down.
- It can't remove a speaker's distortion, or follow clocks that drift apart.
- Drums are removed less well than chords and bass. A bass-heavy track through a small speaker is hardly cleaned.
- If the singer starts with the track, the first phrase may come out worse than it went in. That lasts 10 seconds at a tenth of the demo's leak, 30 at a thirtieth, and over a minute with headphones.
- Two bars of introduction are enough for 768 weights, but leave the leak only about 8 dB down with 4,096.
- Steady background noise counts as part of the voice, and stays. The leak stays 10 dB down so long as a hiss is 5 dB under the leak and 25 dB under the voice, and 8 dB down with a fan's pink noise 20 dB under the leak. A deep rumble is worse, and singing that's within about 20 dB of any noise can undo what was learned.
- Muting the microphone leaves a click of 31 samples, at the leak's level.

### When something changes

- If the microphone or the speaker moves, the old leak is still subtracted for about eight seconds, and the new one is learned over the next few breaths. That waits for as long as the singing is unbroken, and is slower if the track is more like noise than notes. So make a new `Remover` when you know of a change, as when headphones are plugged in.
- A small move, or an instrument that joins later, is learned in the same way. Drums can still be 3 or 4 dB short after 20 seconds.
- A jump in the delay loses what was learned. In a phrase, that's as if the singer had started with the track, and it can take several breaths to recover.
- The track may open with up to three seconds that don't leak like the song, as with a tuning note or a speaker that wakes late. Two seconds of the band alone then teach the room, or longer with thousands of weights. A speaker that comes on later counts as a change of room, and can leak for 10 to 20 seconds.
- After the track drops by over 30 dB, a change of room goes unnoticed until the old level has sunk out of memory, at 0.3 dB a second.

### With a search or a retake

- Music without drums can take five seconds to find, and a few plain notes through a small speaker may never be found. A steady tone or an exact loop can't settle the delay. A retake isn't cleaned meanwhile, even if its delay is right.
- An echo past the longest delay isn't looked for, but it can be taken for one that's a beat or two sooner. That's usual if the music repeats exactly, and was seen in one song of eight with drums that don't.
- A telephone-quality microphone, with nothing above 3,400 Hz, is good enough. With a cut at 2,500 Hz, about one song in ten stays unfound, and as many jumps aren't followed. A dull leak that's also faint can take ten seconds or be missed, and so can one of two dull speakers.
- A very breathy voice can hold up the search for five seconds. With a faint leak, even a little breath can keep a delay or a jump from being found.
- A trace of leak from headphones can be found, and a voice that comes in at once is then spoiled.
- Two echoes within 2 dB count as about as strong, and either may be used. Without drums or treble, the other may have to be 6 dB stronger to take over. If the stronger comes over half a second later, the weaker may be used for the first few seconds.
- A retake keeps the last take's choice between two such echoes. That's rarely misjudged with drums, but without them it is in one take of ten, or one of four if the speakers' rooms differ.
- Without drums, a retake can keep a delay that's a few samples after the echo, and little is then removed.
- A retake can do worse than a search alone after a count-in of beeps. If its delay is wrong and over a third of a second, finding the right one can take up to two seconds.

### With faint or pure sounds

- A very soft, mellow voice can be taken for a small change, and lose a few dB.
- A long note that's nearly a pure tone, in tune and with little vibrato, can pass for leak. Eight seconds after the last breath, or sooner if it's very soft, it may be spoiled until the next one. In the track's first five seconds, so may a rich note that stays exactly in step with a held chord.
- A very faint leak comes partly back in a long phrase. It stays 10 dB down at a tenth of the demo's level, and about 8 dB at a thirtieth.
- Nothing is learned or found from a track under -63 dB. Above that, mains hum or humming that's in tune with a soft passage or a faint leak can be taken for leak, and some of the track is then added to the recording until that's unlearned.
- A recording that's all subnormal floats (under 1e-38) takes 5 to 15 times as long to clean.

## What's proved

These hold for all settings, with or without a search or a retake:

- Cutting the audio into other blocks, of any number and size, changes no bit of the output or of what's learned, as long as no block is refused. So the same delay is found at the same sample.
- A sample comes through untouched if the track has been exact zeros from the start, or for the last `delay + weights` samples. With a search or a retake, that's `longest_delay + weights`. proved.stet shows how an app's own proofs can use this.
- A block comes through untouched if the delay still hasn't been found at its end.
- Once a delay has been found, `delay()` may change, but it's never none again, and never over the longest delay. With a delay alone, it's always that delay.
- The search costs a retake none of its learning, until it first sets a delay other than the given one. From when the given delay is confirmed until then, the output is what it would be with no search. That a retake starts out like a `Remover` with its delay alone is only tested.
- No sample comes out more than twice as loud as the loudest that the recording has had so far, or as a NaN. A limiter sees to that on every sample, so it doesn't show that what was learned is right.
- A block is refused exactly when its sizes differ or it has a bad sample, and a refusal changes nothing.
- `clean` always ends and never panics. The compiler also checks that it doesn't allocate or free memory.

## What's only tested

The proofs don't show that the arithmetic is right, that any leak is removed, that the voice is unharmed, or that a search finds the right delay. Those are tested on the demo's song, and on hundreds of drawn songs, rooms and settings from 8 to 192 kHz. Each program in these folders begins by saying what it tests.

- **tests/learning** measures the gain. On the demo's song it's at least 12 dB with loud or soft singing, through long phrases and after the microphone has moved, or 10 dB for a faint leak in a long phrase. On 26 other songs it's at least 11 dB after the first 20 seconds. Openings, noise, hum, offsets and small changes are tested there too.
- **tests/search** checks that a band with drums is found in about two seconds, and a jump is followed within five. It also checks that the delay otherwise stays, that none is found with headphones, and that a retake keeps a right delay and replaces a wrong one.
- **tests/exactness** runs the built vector code in other block sizes, and compares it with the plain version in tests/plain. The two are within 0.00001, except for a few seconds after learning starts over. They may then be 0.002 apart, so long as that's 50 dB under the leak that the weights leave.

The .tests files hold the quick tests, and tests/helpers has what they all share. Each of the programs has a script in test/, such as test/jumps.sh. Other scripts there run the demo and the example above, and on x86-64 check the machine code for whole vectors. No test checks the speed. These two commands run everything, in about ten minutes:

    stet prove --thorough
    stet test --thorough --scripts
