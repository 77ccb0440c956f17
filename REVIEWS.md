# Reviews

## 2027-01-07, at 0956af7

Three bugs. Unless it says otherwise, a take is 60 seconds of the demo's song, with `room(1)`, its hiss and two bars of introduction, played 9,000 late, so the strongest echo is at 9,102. The settings are 48 kHz, 768 weights and a longest delay of 24,000. Gains are the demo's `improvement`, and any added noise counts as part of the voice.

**Tried, with no fault found:** retakes from both edges of the span, and beside a strong reflection; 100 drawn songs with a drum machine, 60 of them with a jump; drum breaks; dense rooms; 16-bit audio; an offset in the track; 64 to 16,384 weights; longest delays from 0; the track as its own recording; swapped arguments; and the benchmark, up to the largest settings. Nothing panicked, and the times are about what README.md gives.

### Bug 1. With no treble above about 4 kHz, drums are found late or never, and a jump isn't followed
- **Input:** the leak, or the whole recording, goes through a low-pass filter, as with a telephone-quality microphone in a 48 kHz stream. Mine was a Blackman-windowed sinc of 129 taps, centered so that it adds no delay. For a jump, the song is played 11,000 late from 20 seconds on. These takes last three minutes.
- **Right:** NOTES.md says that a band with drums is found within two seconds, and a jump is followed within five. README.md makes no exception for this. The leak is there to be removed: at 3,400 Hz, a delay of 9,006 alone gains 19 to 26 dB.
- **Seen:** with a cut at 5,000 Hz all is well. Below that:

| What's cut | Found at | After a jump |
|-|-|-|
| The leak, at 3,400 Hz | Never, even with no singing or in a retake from 9,006. 0 dB | Found at 138 s |
| The leak, at 4,000 Hz | 13.1 s | Still answers 9,006 at the end. -1 to -2 dB |
| The recording, at 3,400 Hz | 13.1 s | The same |

Of 30 songs with drums from tests/any_song.stet, with the recording cut at 3,400 Hz, 11 weren't found in 30 seconds, and 14 more took from 2.9 to 13 seconds. Cut at 7,000 Hz, each took about two seconds or less.

### Bug 2. With ordinary background noise, singing undoes what was learned of a faint leak
- **Input:** a delay of 9,006 alone, the leak times 0.1, and white noise of `0.003 * rng.normal()` from `random.new(5)` in the microphone. That's -50 dB, or 35 dB under the voice. The voice is one long phrase, `session.filled(voice, [])`.
- **Right:** rule 4 says that once the room has been learned, a long phrase doesn't bring the track back or spoil the voice. README.md says that a leak at this level stays at least 10 dB down. Neither mentions noise. The same take gains 14.5 dB from 10 to 60 seconds without the noise, and 19.9 dB with the noise but no singing.
- **Seen:** the first five seconds gain 13.1 dB, so the room was learned. Every five seconds after that are worse than they went in, by 0.3 to 0.8 dB, or 1 to 1.8 with a search. With the demo's breaths, the gain from 10 to 60 seconds is 1.1 dB. With noise of 0.01 and no breaths, it's -4.2 dB.

### Bug 3. A retake keeps a delay that's just after the echo, for the whole take
- **Input:** the track has no drums, and is played through a small speaker: a second-order Butterworth high-pass at 400 Hz, before the room. The retake's delay is 9,110. So the echo comes 8 samples before the span, as when the delay has shrunk by 2 ms since the last take.
- **Right:** the strongest echo isn't in the first half of the span, so the ticket has the search set a delay from 8,910 to 9,054. Alone, or from 9,115, it sets 9,017 and gains 16.3 dB from 45 to 60 seconds.
- **Seen:** it answers 9,110 from 2.9 seconds to the end, and gains 3.9 dB from 45 to 60. It also keeps 9,103 (8.9 dB) and 9,106 (5.9 dB), and does likewise with a high-pass at 800 Hz. With drums, or at 200 Hz, all three are replaced.

### For the owner to decide
README.md or the ticket allows most of these, but each could hurt a singer.
- **A count-in of metronome beeps makes a retake worse than a search alone.** After two beeps of 1 kHz, the band and the voice come in together. From 9,006, it gains 0.4 dB from 2.5 to 10 seconds and 7.8 from 10 to 20. A search alone gains 3.3 and 14.1. It's similar if the speaker wakes half a second into the band's count-in: 0.3 dB against 10.2, from 5 to 10 seconds.
- **A trace of leak, as from headphones, is found, and the voice is then spoiled.** With the leak times 0.003, a count-in and a search alone, the voice goes from 57 dB above everything else to 15 dB, from 2.5 to 10 seconds. The take is still worse than it went in after 45 seconds. A retake from 9,006 is nearly unharmed.
- **A jump in a long phrase isn't recovered from while the phrase lasts.** The next 40 seconds gain about -1 dB, or -21 dB with the leak times 0.1.
- **Plugging in headphones at 20 seconds puts the track into the recording,** 48 dB over the hiss for ten seconds, and still 20 dB over it at the end.
- **A pure note of 20 seconds is spoiled.** Its last 15 seconds gain -10 to -13 dB.
- **Mains hum isn't mentioned.** With 50 Hz at a peak of 0.01, the leak times 0.1 and no singing, the gain is -5 dB.
- **An echo past the longest delay can get a wrong answer, with no warning.** Played 30,000 late, the chords give 1,206 and gain 3 to 5 dB. So they do with a drum machine.
- **Two speakers can cost a retake its count-in,** against rule 11. The delay wasn't kept in 4 of 60 drawn retakes without drums.
- **Little may be removed in a real room.** A dense tail that's as strong as the direct sound leaves a gain of 3 to 4 dB. Clocks that are 100 parts in a million apart leave 1 to 7 dB, and a break of hi-hat and snare alone leaves under 1 dB for ten seconds.
