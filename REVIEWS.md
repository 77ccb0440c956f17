# Reviews

## 2027-01-07, at 0956af7

Three bugs. Unless it says otherwise, a take is 60 seconds of the demo's song, with `room(1)`, its hiss and two bars of introduction, played 9,000 late, so the strongest echo is at 9,102. The settings are 48 kHz, 768 weights and a longest delay of 24,000. Gains are the demo's `improvement`, and any added noise counts as part of the voice.

**Tried, with no fault found:** retakes from both edges of the span, and beside a strong reflection; 100 drawn songs with a drum machine, 60 of them with a jump; drum breaks; dense rooms; 16-bit audio; an offset in the track; 64 to 16,384 weights; longest delays from 0; the track as its own recording; swapped arguments; and the benchmark, up to the largest settings. Nothing panicked, and the times are about what README.md gives.

### Bug 1. With no treble above about 4 kHz, drums are found late or never, and a jump isn't followed
- **Input:** the leak, or the whole recording, goes through a low-pass filter, as with a telephone-quality microphone in a 48 kHz stream. Mine was a Blackman-windowed sinc of 129 taps, centered so that it adds no delay. For a jump, the song is played 11,000 late from 20 seconds on. These takes last three minutes.
- **Right:** NOTES.md says that a band with drums is found within two seconds, and a jump is followed within five. README.md makes no exception for this. The leak is there to be removed: at 3,400 Hz, a delay of 9,006 alone gains 19 to 26 dB.
- **Seen:** with a cut at 5,000 Hz all is well. Below that:

| What's cut | Found at | After a jump |
|-|-|-|
| The leak, at 3,400 Hz | Never, even with no singing or in a retake from 9,006. 0 dB | Found at 138 s |
| The leak, at 4,000 Hz | 13.1 s | Still answers 9,006 at the end. -1 to -2 dB |
| The recording, at 3,400 Hz | 13.1 s | The same |

Of 30 songs with drums from tests/any_song.stet, with the recording cut at 3,400 Hz, 11 weren't found in 30 seconds, and 14 more took from 2.9 to 13 seconds. Cut at 7,000 Hz, each took about two seconds or less.

### Bug 2. With ordinary background noise, singing undoes what was learned of a faint leak
- **Input:** a delay of 9,006 alone, the leak times 0.1, and white noise of `0.003 * rng.normal()` from `random.new(5)` in the microphone. That's -50 dB, or 35 dB under the voice. The voice is one long phrase, `session.filled(voice, [])`.
- **Right:** rule 4 says that once the room has been learned, a long phrase doesn't bring the track back or spoil the voice. README.md says that a leak at this level stays at least 10 dB down. Neither mentions noise. The same take gains 14.5 dB from 10 to 60 seconds without the noise, and 19.9 dB with the noise but no singing.
- **Seen:** the first five seconds gain 13.1 dB, so the room was learned. Every five seconds after that are worse than they went in, by 0.3 to 0.8 dB, or 1 to 1.8 with a search. With the demo's breaths, the gain from 10 to 60 seconds is 1.1 dB. With noise of 0.01 and no breaths, it's -4.2 dB.

### Bug 3. A retake keeps a delay that's just after the echo, for the whole take
- **Input:** the track has no drums, and is played through a small speaker: a second-order Butterworth high-pass at 400 Hz, before the room. The retake's delay is 9,110. So the echo comes 8 samples before the span, as when the delay has shrunk by 2 ms since the last take.
- **Right:** the strongest echo isn't in the first half of the span, so the ticket has the search set a delay from 8,910 to 9,054. Alone, or from 9,115, it sets 9,017 and gains 16.3 dB from 45 to 60 seconds.
- **Seen:** it answers 9,110 from 2.9 seconds to the end, and gains 3.9 dB from 45 to 60. It also keeps 9,103 (8.9 dB) and 9,106 (5.9 dB), and does likewise with a high-pass at 800 Hz. With drums, or at 200 Hz, all three are replaced.

### For the owner to decide
README.md or the ticket allows most of these, but each could hurt a singer.
- **A count-in of metronome beeps makes a retake worse than a search alone.** After two beeps of 1 kHz, the band and the voice come in together. From 9,006, it gains 0.4 dB from 2.5 to 10 seconds and 7.8 from 10 to 20. A search alone gains 3.3 and 14.1. It's similar if the speaker wakes half a second into the band's count-in: 0.3 dB against 10.2, from 5 to 10 seconds.
- **A trace of leak, as from headphones, is found, and the voice is then spoiled.** With the leak times 0.003, a count-in and a search alone, the voice goes from 57 dB above everything else to 15 dB, from 2.5 to 10 seconds. The take is still worse than it went in after 45 seconds. A retake from 9,006 is nearly unharmed.
- **A jump in a long phrase isn't recovered from while the phrase lasts.** The next 40 seconds gain about -1 dB, or -21 dB with the leak times 0.1.
- **Plugging in headphones at 20 seconds puts the track into the recording,** 48 dB over the hiss for ten seconds, and still 20 dB over it at the end.
- **A pure note of 20 seconds is spoiled.** Its last 15 seconds gain -10 to -13 dB.
- **Mains hum isn't mentioned.** With 50 Hz at a peak of 0.01, the leak times 0.1 and no singing, the gain is -5 dB.
- **An echo past the longest delay can get a wrong answer, with no warning.** Played 30,000 late, the chords give 1,206 and gain 3 to 5 dB. So they do with a drum machine.
- **Two speakers can cost a retake its count-in,** against rule 11. The delay wasn't kept in 4 of 60 drawn retakes without drums.
- **Little may be removed in a real room.** A dense tail that's as strong as the direct sound leaves a gain of 3 to 4 dB. Clocks that are 100 parts in a million apart leave 1 to 7 dB, and a break of hi-hat and snare alone leaves under 1 dB for ten seconds.

## 2027-01-07, at a74acee

A second review of the same code, in places that the first didn't look. Three more bugs, numbered on from its three. Takes, settings and gains are as above.

**Tried, with no fault found:** an hour's session with one remover; 50 drawn songs with pauses, dither, soft passages and instruments that drop out; changes of key; introductions of drums, hi-hat or chords alone; a guide vocal, and the singer's own voice in the track; a jump in a pause, in muting, and every ten seconds; speaker dropouts; pops up to 1,000; a skipped block; a leak at 5 and 15 times the track's level; tracks with nothing above 16 kHz, at 96 and 192 kHz; and the time with 64 weights. Nothing panicked. In three new takes, the output was within 0.000001 of the plain version's.

### Bug 4. With a little breath in the voice and a faint leak, a jump is followed late or never
- **Input:** the leak times 0.1, played 11,000 late from 24 seconds on. Each sample of the voice is multiplied by `1 + 0.06 * rng.normal()`, which adds white noise 24 dB under it while it sounds. I tried three seeds.
- **Right:** a new delay by 29 seconds, as NOTES.md says for a band with drums. README.md's only exception is "up to five seconds", for a very breathy voice. Without the noise, the delay changes at 26.6 seconds, with or without breaths.
- **Seen:** in one long phrase, `session.filled(voice, [])`, it still answers 9,006 at 60 seconds. It goes on subtracting the old leak, so the recording is 2.5 dB worse than it went in. With the demo's breaths, the delay changes at 29.8 to 34.3 seconds, and with 0.18 for 0.06, at 53.4 or never. If the long phrase starts with the track, the first delay isn't found in 60 seconds either. At the demo's own level of leak, noise 15 dB under the voice does no harm.

### Bug 5. After an introduction of bass alone, the band's leak isn't learned for the rest of the song
- **Input:** three minutes, whose first four bars have only the demo's own bass line. The whole band then plays two bars, and the singer comes in at 14.4 seconds, with the demo's breaths.
- **Right:** about 17 dB, which is what a delay of 9,006 alone gains from 20 seconds on if those four bars are silent. README.md says that two bars of introduction are enough. If the bass counts as an opening that's too long, it says that the leak can stay for 10 to 20 seconds.
- **Seen:** 10.4 dB from 20 seconds on, and still 10.6 in the last ten seconds, after over 30 breaths. A search and a retake do the same. Rooms 2 to 6 lose 5 to 7 dB too. Two bars of bass are enough to do it with the delay alone or in a retake, which takes 100 seconds to reach 12 dB. Of 16 drawn songs with their first four bars cut at 200 Hz, seven lost 3.5 to 6.5 dB from 30 to 60 seconds, but all had recovered by 90.

### Bug 6. A small move of the microphone takes a minute or more to learn, where a larger one takes 20 seconds
- **Input:** three minutes. From 20 seconds on, the song is played 10 samples later or sooner, as when the microphone moves 7 cm. The delay is 9,006 alone.
- **Right:** README.md says that the old leak is subtracted for about eight seconds, and the new one is learned over the next few breaths. After a move of 30 samples it is, with 15 to 16 dB from 40 to 60 seconds in rooms 1 to 3.
- **Seen:** the gain falls from 16 dB to 7 or 8, and is under 10 from 40 to 60 seconds. It's back at 12 dB only 60 seconds after the move, which is 12 breaths. That takes 80 seconds for 12 samples in `room(2)`, and 100 for 14 in `room(3)`. With a search, the three take 50 to 90.

### For the owner to decide
- **A mute that isn't exact zeros loses what was learned.** After one second of dither, or of a constant -1/32,768, the rest of a long phrase gains 0.5 dB for 40 seconds. After a second of zeros it gains 15 to 16. With breaths, three seconds of dither cost the next 12.
- **A noise gate before the remover can spoil the voice.** With the leak times 0.1 and a gate that gives zeros under 0.03, the introduction is never heard. A long phrase then gains -20 dB to its end, and with breaths the first 30 seconds are worse than they went in. README.md doesn't say that the microphone's own processing has to be off.
- **A compressor or clipping on the microphone leaves much of the leak.** At 2 to 1 above a level of 0.1, the gain under singing is 1 to 2 dB. With the voice times 3 and clipped at full scale, it's 8 dB.
- **A bass-heavy track through a small speaker is hardly cleaned.** Through two second-order high-passes at 400 Hz, the demo's song gains 7 to 8 dB. With a sine of 0.45 on each bass note, which that speaker can't play, it gains 2 to 4 dB for all three minutes.
- **Humming along with a soft introduction spoils it.** With four bars of chords at 0.03 of their level, the first 15 seconds gain -5 to -12 dB, with or without a search.
- **A take that found a delay of 0 can't start a retake,** though rule 11 makes no exception. That's any echo within an eighth of the weights. With an echo at 82, a count-in and the leak times 0.1, it gains 10.2 dB from 2.5 to 10 seconds, where a delay of 1 gives 13.2. With 4,096 weights and an echo at 502, it's 0.8 against 5.8.
- **Unplugging headphones in a retake is learned more slowly than with a search alone.** If that's at 20 seconds, it gains 9 dB from 30 to 40, against 15.
- **A moved microphone in a track that has dropped by 34 dB** leaves the recording about 1 dB worse than it went in, for 30 seconds.
- **The default weights suit other sample rates less well.** At 8 kHz, two of five drawn songs gain 2 to 6 dB from 5 to 20 seconds. At 96 kHz, all five stay under 12 dB for the whole minute.

## Since then
Bugs 1, 2, 5 and 6 are fixed, and so is the delay's moving between two speakers in mid-song. The owner has kept bugs 3 and 4 as limits, which README.md gives.
