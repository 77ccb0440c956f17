# leakremover

When a singer practices over loudspeakers, the microphone picks up the backing track too. This package learns how the track leaks in, and subtracts the predicted leak from the recording. It's a normalized least-mean-squares filter that predicts and learns with vector instructions. It can find the playback delay from the music itself.

## Using it

Add it with `stet add PATH/TO/THIS/FOLDER audio/leakremover`. Make one `Remover` for a stream, and give it each block of the recording with the block of track that was played meanwhile.

```stet
import audio/leakremover { Remover, Settings }

fn main() {
  var remover = Remover.new(Settings { sample_rate: 48_000, longest_delay: 24_000 })

  // In the audio callback. The microphone's block is cleaned in place.
  var microphone = List.filled(256, F32(0.25))
  track = List.filled(256, F32(0))
  remover.clean(edit microphone, track)

  Console.print("{microphone[0]}")  // 0.25, since the track was silent

  // Between blocks. A delay that has been found can be the next take's `delay`.
  match remover.delay() {
    some(samples) => Console.print("the delay is {samples} samples")
    none => Console.print("not found yet")
  }
}
```

Audio is mono, with a full scale of 1. Blocks can have any size, and cleaning adds no latency. `clean` fails with a `BadBlock` if the two blocks differ in size, or if a sample isn't a number from -1000 to 1000. Mend such a block and hand it over again. If you skip it, the remover misses that part of the track, and the next `delay + weights` samples can come out worse than they went in.

| Setting | Default | Meaning |
|-|-|-|
| `sample_rate` | | Samples a second, from 8,000 up. |
| `delay` | 0 | Samples from playing a sound to its first echo in the recording. |
| `longest_delay` | none | The longest delay to search for, from 0 to `sample_rate`. Along with a `delay`, it starts a retake. |
| `weights` | 768 | Samples of echo that are learned after the delay. A multiple of 64, up to 16,384. |

A setting that's out of range is a compile error or a panic, and so is a `delay` that's over the `longest_delay`.

**Let it find the delay, unless you know it.** Only echoes from `delay` to `delay + weights` samples late are removed, which by default is a span of 16 ms at 48 kHz. With a `longest_delay`, the recording is untouched until the strongest echo has been found, and the delay is then set an eighth of the weights before it, or to 0. If that echo leaves the first half of the span, the delay follows it. A remover that's given a `delay` alone never searches, so it loses the take if that's wrong. Give it the device's input and output latency added together, less a millisecond or two. Use more weights if the room echoes for long, though learning is then slower.

**Start a retake from the last take's delay.** A search alone uses up a short count-in, so the room is unlearned when the singer comes in. Give both settings instead:

```stet
import audio/leakremover { Remover, Settings }

fn start_retake(last: Remover) -> Remover {
  // A delay of 0 is a search alone, so this also suits a take that never found one.
  Remover.new(Settings { sample_rate: 48_000, delay: last.delay() else 0, longest_delay: 24_000 })
}
```

A retake learns at that delay from its first sample, and searches as well. If the strongest echo is in the first half of the span, the delay stays exactly as it was given, and so does all that has been learned. Otherwise the search sets the delay, and cleaning starts over there. Until the search has found the echo, which takes about a second with drums, the recording is untouched and `delay()` is none, since the singer may have put on headphones.

**Get the levels right.** The track should be about as loud as its leak, or louder. A leak at 5 times the track's level is still learned well, at 15 times slowly, and at 50 times hardly at all. So if your app plays quietly into loud speakers, hand over the track at its full level. A constant offset in the microphone needs no help. It's ignored for learning, and stays in the output.

**Turn the microphone's own processing off.** Its noise gate and its compressor must be off, and muting must give exact zeros. Otherwise the leak isn't learned, or what was learned is lost.

## The demo

    stet build demo/main.stet -o tmp/demo
    tmp/demo tmp/song

It synthesizes three minutes of band, voice and room at 48 kHz, finds the delay and prints it, cleans the song, and saves before.wav and after.wav in tmp/song. The leak goes down by about 17 dB while the singer sings, with any damage to the voice counted against that.

## Speed and memory

    stet build bench/main.stet -o tmp/bench
    tmp/bench
    tmp/bench 48000 9000 768 64 512 24000

The first run cleans ten three-minute songs at 48 kHz, with a delay of 2,400 and 768 weights, in blocks of 64 to 512 samples. A song takes 0.3 to 0.6 seconds on one core of a shared, recent Xeon, and about half as long again without AVX-512. The plain version in the tests takes 6 to 11 seconds. A `Remover` with those settings holds about 49 KB. The track's first five seconds take about a sixth longer than the rest.

The second run plays the songs 9,000 samples late, and searches up to 24,000. A song then takes 0.7 to 1.1 seconds, which is about twice as long as without a search, with or without AVX-512. The search costs the same for any number of weights, and more for each echo that rivals the strongest: with four equal speakers, a song takes 2.6 times as long. Its work is spread evenly, so the slowest block of 64 samples takes under 0.04 ms, of the 1.33 ms that it plays for. With a search, a `Remover` holds:

| Sample rate | Longest delay | Memory | Slowest block of 64 |
|-|-|-|-|
| 48,000 | 24,000 | 1.4 MB | 0.04 ms |
| 48,000 | 48,000 | 2.2 MB | 0.05 ms |
| 192,000 | 192,000 | 8.4 MB | 0.13 ms |

For a retake, add the last take's delay to the second run, as in `24000 9006`. That takes as long as a search alone does, whether the delay is right or wrong. If no echo is ever found, it goes on learning, and a song takes up to 2.4 times as long as without a search. Its slowest block is no slower.

With a delay of 24 or more, the track is known far enough ahead for one pass over the weights to serve eight samples. A shorter delay takes about 1.7 times as long. A recording that's all subnormal floats (under 1e-38) takes 5 to 15 times as long.

## What to expect

The filter learns when nobody is singing: in the introduction, and in each breath. It takes the cleanest tenth of a second so far as a breath, and all but stops learning while the output is far louder than that. So what was learned lasts through a phrase of any length. Learning only starts over if eight seconds pass without so clean a moment, and the loud output proves to be predictable from the track, as a leak is and a voice isn't. Less proof will do if that output is still under the leak, and isn't a single note. In the track's first five seconds, a harder test of that takes the place of the wait.

- If the singer starts with the track, the first phrase may come out worse than it went in. The fainter the leak, the longer that lasts: 10 seconds at a tenth of the demo's level, 30 at a thirtieth, and over a minute with headphones, though by then it's barely above the hiss.
- The track may open with up to three seconds that don't leak like the song, as with a speaker that takes a moment to wake up, a small one that can't play a bass note, or a tuning note. Silence doesn't count toward that. Two seconds of the band alone then teach the room, though it takes about 0.7 of them to tell its leak from a voice. Thousands of weights need longer.
- A speaker that comes on later than that counts as a change of room, and its leak can stay for 10 to 20 seconds. If the singer comes in just as a late speaker is noticed, it's much as if they had started with the track.
- A long phrase keeps what was learned before it, and adds little. Two bars of introduction are enough for 768 weights, but leave the leak only about 8 dB down with 4,096.
- A long note that's nearly a pure tone, in tune and with little vibrato, can pass for leak. If that happens over eight seconds after the last breath, the voice may be spoiled until the next one. A very soft one can be dulled sooner. In the track's first five seconds, a note can also be spoiled if it has strong harmonics, and stays exactly in step with a held chord for over half a second, since that's just what a late speaker sounds like.
- Steady background noise stays in the output. The leak stays at least 10 dB down, with or without breaths, so long as a hiss is at least 5 dB under the leak and 25 dB under the voice. Pink noise, as from a fan, does more harm: at 20 dB under the leak, it's at least 8 dB. A deep rumble is worse still, and singing that's within about 20 dB of any noise can undo what was learned.
- A very faint leak comes partly back in a long phrase. At a tenth of the demo's level it stays at least 10 dB down, and at a thirtieth about 8 dB.
- If the microphone or the speaker moves, the old leak is still subtracted for about eight seconds, unless that makes the recording two or three times as loud, and the new one is learned over the next few breaths. That takes a moment when the singer is much quieter than the leak, so it waits for as long as the singing is unbroken. A track that's more like noise than notes can take a few breaths longer. Make a new `Remover` when you know that the path has changed, as when headphones are plugged in.
- A small move, or an instrument that joins later, is learned in the same way, over the next few breaths. Drums take the longest, so 20 seconds later the gain can still be 3 or 4 dB short.
- A very soft, mellow voice can be taken for a small change, and lose a few dB.
- A track that drops by more than 30 dB isn't used to judge breaths until its old level has sunk out of memory, at 0.3 dB a second. A change of room in that time goes unnoticed.
- Nothing is learned from a track under -63 dB. Above that, hum or humming that's in tune with a soft passage can be taken for leak. When the track comes in loud, some of it is then added to the recording until that's unlearned.
- Mains hum can pass for a faint leak's bass.
- Muting the microphone leaves a click of 31 samples, at the leak's level.
- Echoes after `delay + weights` mostly stay. A room whose tail is 10 dB under the direct sound leaves the leak about 8 dB down.
- Chords and bass are removed better than drums, which can be mistaken for singing.
- It has only been tried on synthesized audio. It can't remove a speaker's distortion, or follow clocks that drift apart.

### With a search

The search correlates the whitened recording with the whitened track, and tries the highest peaks on the next 0.8 seconds or so. A band with drums is usually found about a second after its leak reaches the microphone, and a jump is followed in two or three. Each time the delay is set, cleaning starts over, just as with a new `Remover` that's given that delay. So all of the above holds from that moment.

- Music without drums may take longer. Of 160 drawn songs, half took about a second, nine in ten at most 2.5, and the slowest 4.9. The demo's chords and bass take one. Through a small speaker, a few plain notes can take tens of seconds, or stay unfound.
- The leak, or the whole recording, may have nothing above 3,400 Hz, as from a telephone-quality microphone. Drums are then found and followed in the usual times, and nearly always with a cut at 3,000 Hz. At 2,500 Hz, about one song in ten stays unfound, and in as many again a jump isn't followed. A dull leak that's also faint, under a loud voice or background noise, can take ten seconds or be missed, and so can one of two dull speakers.
- A steady tone, or a loop that repeats exactly, can't settle the delay. It may stay unfound, or be any that fits.
- An echo later than the longest delay isn't looked for. But if the music repeats its notes exactly, such an echo can be taken for one that's a beat or two sooner. That's usual without drums, or if they repeat exactly too. With other drums it was in 6 of 48 drawn songs.
- A jump starts the cleaning over, so what was learned is lost. If the singer is in a phrase, it's as if they had started with the track, and a faint leak can come out worse than it went in. In long phrases, it can take several breaths to recover from that.
- Of two echoes within 2 dB of each other, either may be used, and the delay then stays. Notes say less about an echo's strength than drums do, so without drums or treble, the other may have to measure 6 dB stronger to take over. If the stronger of two comes over half a second after the other, the weaker may be used for the first few seconds.
- A very breathy voice can keep drums from being found for up to five seconds, mostly at low sample rates. With a faint leak, even a little breath in the voice can keep a delay or a jump from being found.
- A trace of leak from headphones can be found, and a voice that comes in at once is then spoiled.
- Nothing is found from a track under -63 dB.

### In a retake

On the demo's song with a count-in of two beats, the first phrases gain 13 dB, where a search alone gives 4.5. The search's limits hold here too, so music that leaves the delay unfound isn't cleaned, even if the last take's delay is right.

- Without drums, a retake can keep a delay that's a few samples after the echo, and little is then removed.
- A delay of 0 starts no retake, even if the last take found it.
- A count-in of beeps can leave a retake worse than a search alone.
- The echo may be past the longest delay, so long as it's in the first half of the span from the given one.
- With two speakers that are about as strong, the delay is kept for the one that the last take found, unless the other measures clearly stronger. That can be misjudged, and the count-in's learning is then lost. With drums it was in 1 of 594 drawn retakes, and without drums in about one of ten, or one of four if the speakers' rooms differ.
- A sooner echo doesn't set the delay until the track has played for the given delay and 0.65 seconds, since the echo there may be the stronger. So a wrong delay of over a third of a second can be replaced later than a search alone would find one, but with drums still within two seconds.

## What's proved and what's tested

Proved, for all settings, with or without a search or a retake:
- Cutting the audio into other blocks, of any number and size, changes no bit of the output or of what's learned, as long as no block is refused. So the same delay is found at the same sample.
- A block comes through untouched if the delay still hasn't been found at its end.
- Once a delay has been found, `delay()` may change, but it's never none again, and never over the longest delay. With a delay alone, it's always that delay.
- The search costs a retake none of its learning, until it first sets a delay other than the given one. From when the given delay is confirmed until then, the output is what it would be with no search. Starting a retake is only tested: that it begins at the given delay, like a `Remover` with that delay alone.
- A sample of the recording comes through untouched if the track has been silent from the start, or for the last `delay + weights` samples. With a search or a retake, that's `longest_delay + weights`. Silent means exact zeros, so a pause with dither in it doesn't count.
- No sample comes out more than twice as loud as the loudest that the recording has had so far, or as a NaN. A limiter sees to that on every sample, so it doesn't show that what was learned is right.
- A block is refused exactly when its sizes differ or it has a bad sample, and a refusal changes nothing.
- `clean` always ends and never panics. The compiler also checks that it doesn't allocate or free memory.

The proofs stop there. They don't show that the arithmetic is right, that any leak is removed, or that the voice is unharmed. Nor do they show that a search finds the right delay, follows a jump, tells a retake's right delay from a wrong one, or finds none with headphones.

The proofs are about the source, so the built vector code is also tested in other block sizes, on the whole song and on 260 takes with random settings. For an app's own proofs, proved.stet shows how to use the rule about silence.

Only tested:
- The output is within 0.00001 of a plain version's on 260 takes with random settings of up to 7.5 seconds, on generated audio, and on the whole song, with and without long phrases and a microphone that's moved.
- That bound doesn't hold for every take. Rounding shifts the moment at which learning starts over, and the two can then be further apart for a few seconds. Of 2,178 takes of 16 or 19 seconds with a changed room, one in 13 was over it, and the worst was 0.0006. On 471 such takes, the difference is tested to be at most 0.002, 50 dB under the leak that the weights leave, and within 0.00001 if the plain version judges how fast to learn from the package's output.
- On the demo's song at 48 kHz, the leak goes down by at least 12 dB in ten kinds of session, including very loud singing and a microphone that's moved.
- On that song, with the default weights, through phrases of 9 seconds and more, the leak stays at least 12 dB down in every five seconds, or 10 dB if it's faint. That includes six ballads in a soft, mellow voice. It stays 10 dB down in 24 sessions with random rooms, levels and breaths.
- With white noise 35 dB under the voice and a tenth of the demo's leak, the leak stays at least 10 dB down in every five seconds, with or without breaths or a search. So it does in 32 drawn sessions with white noise up to the limits above, and 8 dB in 16 with pink noise.
- After 24 random changes of the room or the speakers' volume, the leak is at least 12 dB down again.
- On the demo's song, the leak is at least 13 dB down from 20 seconds after a move of 10 to 14 samples, and 14 dB from the 30th second after four bars of bass alone. After 60 drawn small changes, such as a move, a new reflection or drums that join, the last 20 seconds gain within 4 dB of a take that was that way from the start.
- On 26 other songs, with their own instruments, singers and rooms, at seven sample rates from 8 to 192 kHz and with 16 ms of weights, the leak is at least 11 dB down after the first 20 seconds, and 8 dB in every five seconds of that. The mean at each rate up to 96 kHz is at least 15 dB.
- On 32 takes with random delays, weights, count-ins and staccato, the first two phrases gain at least 2 dB, and at most 3 dB less than if the song had been under way.
- After 48 random openings and two seconds of the band, the first ten seconds of singing gain at most 3 dB less than with a `Remover` made when the opening ended or 0.7 seconds later, whichever does worse. If the opening leaked through another room, it's 6 dB. In 48 takes with an introduction of 0.6 to 3 seconds, an unbroken phrase gains at least 5 dB up to the eighth second, even if it's a pure note.
- After 18 lead-ins whose track is under -63 dB and shares a hum or an offset with the microphone, the first two phrases gain at least 12 dB.
- In 36 random sessions, with muting, pauses, headphones and a moved microphone, an offset of up to 0.05 either way costs at most 1 dB in every two seconds.
- After a microphone that had no leak, at any level from subnormal to the loudest, a leak at half the track's level is learned within 12 seconds, at 8 kHz and with no singing. After a track that was 70 dB louder, it takes up to 150.
- On a second of extreme audio, the weights don't blow up behind the limiter. Through five minutes of a pure note, and the band's return, the output stays within 1.5 times the voice and the leak together, and the leak is then learned again.
- The delay is exact to the sample, a muted microphone stays silent after its click, one that only hisses isn't given the track, and what was learned lasts through muting and through a pause.
- On 48 songs with drums, at nine sample rates from 8 to 192 kHz and with random weights, rooms and singers, the delay is found within two seconds. It then follows a jump within five, and stays for a small move. On 16 songs without drums, it's found within ten.
- With the leak or the recording cut at 3,400 to 6,800 Hz, 48 more are found within 2.3 seconds, by a search or a retake, and a jump is followed within five. In 16 with no leak, nothing is found. The demo's song, cut at 3,400 or 4,000 Hz, gains at least 18 dB.
- On 24 songs the delay stays through pauses, muting and headphones, some of them with two speakers that are about as strong. On 24 more it goes to the speaker that's 3 to 6 dB stronger.
- In 40 drawn takes with two speakers within 1 dB, most without drums, the delay never moves once it's found. In 16 more it goes within 15 seconds to one that turns 10 dB stronger. A retake of the demo's chords keeps its delay beside a speaker that's 0.8 dB stronger, and leaves it for one that's 8 dB.
- With headphones, no delay is found in 24 drawn songs with muting and clicks, or in the demo's song with six voices, two of which are exactly in step with one of its notes.
- On the demo's song with a search, the leak is at least 13 dB down from the fifth second, 15.5 dB from the tenth, and 12 dB from 15 seconds after a jump. An echo after the longest delay, or a steady tone, doesn't move the delay.
- From each change of the delay that a search alone makes, the output is that of a new `Remover` with that delay, bit for bit, and within 0.00001 of the plain version's on a song with two jumps.
- In 32 drawn retakes at nine sample rates, a right delay is kept, and from when it's found the output is that of a `Remover` that had it alone from the first sample, bit for bit. So it is in 48 more with a weaker second speaker. In 32 others a wrong delay is replaced within two seconds, and the output is then a new `Remover`'s.
- On the demo's song with a count-in of two beats, a retake gains at least 12.5 dB from 2.5 to 10 seconds, with a faint leak too. It follows a later jump, and with headphones it's untouched.

On x86-64, test/vector_code.sh reads the machine code, and checks that both filters predict and nudge with whole vectors, and the search transforms with them, in their copies for AVX2 and for AVX-512. No test checks the speed. Run the benchmark for that.
