# Notes

## Rules that must always hold
1. If the track is silent throughout, my recording comes through untouched, offset and all.
2. However the app cuts the audio into blocks, the same delay is found at the same sample, and I get exactly the same result.
3. What I get is what a plain filter would give, apart from rounding, if it's told when the delay was set, and to what.
4. The track gets much quieter in my recording, and once the room has been learned, singing a long phrase, loud or soft, doesn't bring it back or spoil my voice, even with steady background noise.
5. A bad block changes neither my recording nor what has been learned.
6. Cleaning a block never allocates memory or crashes, so it's safe in an audio callback.
7. My recording never comes out more than twice as loud as it has been.
8. If my speaker wakes a moment late, or the track opens with a tuning note, the introduction is still enough to learn the room.
9. A constant offset in my microphone doesn't bring the track back or spoil my voice.
10. Until the delay is found, my recording comes through untouched, so with headphones it's untouched for the whole song.
11. If the last take's delay is still right, the search costs me none of the learning from my count-in.
12. If the last take's delay is wrong, it leaves no trace once the right one is in use.
13. If the leak changes a little, or an instrument joins later, it's learned again within a few breaths, as it is after a large change.
14. If nothing changes, the delay doesn't move between speakers that are about as strong.

With a search, these hold apart from the time that finding takes.

## Other rules

### Cleaning
- Nudges may reach the weights late, so long as every prediction is as if they hadn't, apart from rounding. A filter by Fourier transforms isn't wanted, but the search may use any method.
- After 32 zeros in a row, the microphone counts as muted, and its output stays silent. What was learned is kept through muting, and through a pause in the track.
- The output isn't clipped at full scale. The prediction is faded out as the peak that it leaves goes from two to three times the recording's, over the last 50 ms or so, with or without the offset.
- An offset from -0.05 to 0.05 costs at most 1 dB. It's taken to be the output's mean over the last quarter second or so.
- Learning slows for a track under -60 dB. What was learned is still subtracted from a track that's too faint to learn from, but samples under 1e-10 (-200 dB) are filtered as zeros.

### Learning
- The limits in tests/learning/singing.stet, and `owners_limits` in tests/learning/long_phrases.stet, are how much of the leak the owner says has to go.
- Learning a changed room without the app's help matters more than sparing a pure note that has gone ten seconds with no breath.
- An opening's three seconds only count while the track is above -63 dB. In the first five such seconds, output is taken for leak without the usual wait only if it stays in step with the track for over half a second, and isn't close to a pure tone.
- However quiet the microphone was before, as with headphones, a new leak is learned in 8 to 12 seconds if nobody sings, or about 14 if it's twice as loud as the track.
- No output counts as quieter than -120 dB when breaths are judged.

### Searching
- The search is for the strongest echo, of either sign. The delay that it sets may be from a sixteenth to a quarter of the weights before that, or 0 if there's no room for that.
- With drums, an echo is found within two seconds of reaching the microphone, with or without singing, or 2.3 if the leak or the recording has nothing above 3,400 Hz. A jump is followed within five. A voice, an offset or a muted microphone is never taken for an echo.
- A move that leaves the strongest echo in the first half of the span is a change of room, and not a jump. The delay and what was learned also stay through long phrases, pauses, muting and headphones.
- A retake's delay, once it's confirmed, is kept and followed like any that was found. A retake sets no sooner delay until the track has played for its own delay and 0.65 seconds, since the echo there may be the stronger.
- With a search up to 24,000 samples at 48 kHz, in a retake too, a song takes at most three times as long as without, and no block of 64 samples takes longer to clean than to play.
