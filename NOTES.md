# Notes

## Rules that must always hold
1. If the track is silent throughout, my recording comes through untouched, offset and all.
2. However the app cuts the audio into blocks, I get exactly the same result.
3. What I get is what a plain filter would give, apart from rounding.
4. The track gets much quieter in my recording, and once the room has been learned, singing a long phrase, loud or soft, doesn't bring it back or spoil my voice.
5. A bad block changes neither my recording nor what has been learned.
6. Cleaning a block never allocates memory or crashes, so it's safe in an audio callback.
7. My recording never comes out more than twice as loud as it has been.
8. If my speaker wakes a moment late, or the track opens with a tuning note, the introduction is still enough to learn the room.
9. A constant offset in my microphone doesn't bring the track back or spoil my voice.

## Other rules
- Nudges may reach the weights late, so long as every prediction is as if they hadn't, apart from rounding. A filter by Fourier transforms isn't wanted.
- Just after learning starts over, the output may be 0.002 from the plain version's, so long as that's 50 dB under the leak that the weights leave.
- Learning a changed room without the app's help matters more than sparing a pure note that has gone ten seconds with no breath.
- The limits in tests/singing.stet, and the first eight in tests/long_phrases.stet, are how much of the leak the owner says has to go.
- After 32 zeros in a row, the microphone counts as muted. Its output stays silent, and what was learned is kept.
- Once the track has been silent for `delay + weights` samples, the recording is untouched until it plays again, and what was learned is kept.
- If an opening that doesn't leak like the song is over within the first three seconds in which the track is above -63 dB, two seconds of the band alone teach the room. A speaker that comes on later counts as a change of room.
- In the track's first five seconds of sound, output is taken for leak sooner only if it stays in step with the track for over half a second, and isn't close to a pure tone.
- However quiet the microphone was before, as with headphones, a new leak is learned in 8 to 12 seconds if nobody sings, or about 14 if it's twice as loud as the track.
- The output isn't clipped at full scale. The prediction is faded out as the peak that it leaves goes from two to three times the recording's, over the last 50 ms or so, with or without the offset.
- An offset from -0.05 to 0.05 costs at most 1 dB, and stays in the output. It's taken to be the output's mean over the last quarter second or so.
- No output counts as quieter than -120 dB when breaths are judged.
- Learning slows for a track under -60 dB, and stops at -63 dB. What was learned is still subtracted.
- Track samples under 1e-10 (-200 dB) are filtered as zeros.
