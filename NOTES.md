# Notes

## Open questions
- "Sessions that are cleaned well today lose at most 1 dB" holds for the ticket's song and nearly all drawn ones, but not for every take. Telling a small change from a very soft, mellow voice is a judgment, and so is telling noise from leak. Of about 520 takes that gained 10 dB or more, tried on a model of the learning rule, six now lose up to 2.2 dB. One more, with a moved microphone and a soft singer, falls from 10.5 to 5.2. Is that trade acceptable?

## Rules that must always hold
1. If the track is silent throughout, my recording comes through untouched, offset and all.
2. However the app cuts the audio into blocks, the same delay is found at the same sample, and I get exactly the same result.
3. What I get is what a plain filter would give, apart from rounding, if it's told when the delay was set, and to what.
4. The track gets much quieter in my recording, and once the room has been learned, singing a long phrase, loud or soft, doesn't bring it back or spoil my voice, even with steady background noise.
5. A bad block changes neither my recording nor what has been learned.
6. Cleaning a block never allocates memory or crashes, so it's safe in an audio callback.
7. My recording never comes out more than twice as loud as it has been.
8. If my speaker wakes a moment late, or the track opens with a tuning note, the introduction is still enough to learn the room.
9. A constant offset in my microphone doesn't bring the track back or spoil my voice.
10. Until the delay is found, my recording comes through untouched, so with headphones it's untouched for the whole song.
11. If the last take's delay is still right, the search costs me none of the learning from my count-in.
12. If the last take's delay is wrong, it leaves no trace once the right one is in use.
13. If the leak changes a little, or an instrument joins later, it's learned again within a few breaths, as it is after a large change.
14. If nothing changes, the delay doesn't move between speakers that are about as strong.

With a search, these hold apart from the time that finding takes.

## Other rules
- Nudges may reach the weights late, so long as every prediction is as if they hadn't, apart from rounding. A filter by Fourier transforms isn't wanted, but the search may use any method.
- Just after learning starts over, the output may be 0.002 from the plain version's, so long as that's 50 dB under the leak that the weights leave.
- Learning a changed room without the app's help matters more than sparing a pure note that has gone ten seconds with no breath.
- Steady background noise counts as part of the voice. It isn't removed, and README.md says how much of it rule 4 holds for.
- The limits in tests/singing.stet, and the first eight in tests/long_phrases.stet, are how much of the leak the owner says has to go.
- After 32 zeros in a row, the microphone counts as muted. Its output stays silent, and what was learned is kept.
- Once the track has been silent for `delay + weights` samples, or `longest_delay + weights` with a search, the recording is untouched until it plays again, and what was learned is kept.
- If an opening that doesn't leak like the song is over within the first three seconds in which the track is above -63 dB, two seconds of the band alone teach the room. A speaker that comes on later counts as a change of room.
- In the track's first five seconds of sound, output is taken for leak sooner only if it stays in step with the track for over half a second, and isn't close to a pure tone.
- However quiet the microphone was before, as with headphones, a new leak is learned in 8 to 12 seconds if nobody sings, or about 14 if it's twice as loud as the track.
- The output isn't clipped at full scale. The prediction is faded out as the peak that it leaves goes from two to three times the recording's, over the last 50 ms or so, with or without the offset.
- An offset from -0.05 to 0.05 costs at most 1 dB, and stays in the output. It's taken to be the output's mean over the last quarter second or so.
- No output counts as quieter than -120 dB when breaths are judged.
- Learning slows for a track under -60 dB, and stops at -63 dB, as does the search. What was learned is still subtracted.
- Track samples under 1e-10 (-200 dB) are filtered as zeros.
- The longest delay is from 0 to one second's worth of samples. Any other is a bad setting, and so is a delay that's over it.
- A delay along with a longest delay starts a retake, which learns at that delay from the first sample, and searches as well. A delay of 0 is a search alone.
- A retake is untouched, and answers "not found yet", until the search has found the echo, even if that's never.
- A retake keeps its delay exactly, and all that it has learned, if the strongest echo is in the first half of the weights' span from there, even past the longest delay. An echo there that's about as strong as the strongest may be enough. Otherwise the search sets the delay, as it does alone. Either way, it's then kept and followed like any that was found.
- A retake sets no sooner delay until the track has played for its own delay and 0.65 seconds, since the echo there may be the stronger.
- The search is for the strongest echo, of either sign, from 0 to the longest delay. The delay used is from a sixteenth to a quarter of the weights before it, or 0 if there's no room for that.
- A band with drums is found within two seconds of its leak reaching the microphone, with or without singing. That includes a leak or a recording with nothing above 3,400 Hz, which may take 2.3. A voice, an offset or a muted microphone is never taken for an echo.
- If the strongest echo leaves the first half of the weights' span, and is within the longest delay, a new delay is in use within five seconds of a band with drums. A smaller move is a change of room.
- Otherwise the delay stays, and so does what was learned: through long phrases, pauses, muting and headphones.
- Each time a search sets a new delay, even after a jump in a long phrase, cleaning starts over, as with a new remover that's given that delay.
- Echoes within 2 dB of each other count as about as strong. A delay that's in use stays unless another echo is clearly stronger, and if the music leaves that in doubt, as it does without drums, that takes up to 6 dB.
- A remover that's given a delay alone never searches, and answers with that delay when it's asked.
- With a search up to 24,000 samples at 48 kHz, in a retake too, a song takes at most three times as long as without, and no block of 64 samples takes longer to clean than to play.
