# Notes

## Open questions
- The spec nudges all the weights after each sample. Is it enough that every prediction is as if it did? Each weight gets each sample's nudge, in order and by vector instructions, but up to 12 samples late, and the predictions in between allow for that. A filter that works by Fourier transforms was taken to be another method, and wasn't tried.
- Is 0.002 close enough to the plain version, just after learning has started over? It was taken to be, since the spec allows for summing in another order, and that alone moves the plain version about as far. Staying within 0.00001 there would take a gentler way to start over, which would change how the room is relearned.

## Rules that must always hold
1. If the track is silent throughout, my recording comes through untouched.
2. However the app cuts the audio into blocks, I get exactly the same result.
3. What I get is what a plain filter would give, apart from rounding.
4. The track gets much quieter in my recording, and once the room has been learned, singing a long phrase, loud or soft, doesn't bring it back or spoil my voice.
5. A bad block changes neither my recording nor what has been learned.
6. Cleaning a block never allocates memory or crashes, so it's safe in an audio callback.

## Other rules
- The limits in tests/singing.stet, and the first eight in tests/long_phrases.stet, are how much of the leak the owner says has to go.
- After 32 zeros in a row, the microphone counts as muted. Its output stays silent, and what was learned is kept.
- Once the track has been silent for `delay + weights` samples, the recording is untouched until it plays again, and what was learned is kept.
- However quiet the microphone was before, as with headphones, a new leak is learned in 8 to 12 seconds if nobody sings, or about 14 if it's twice as loud as the track.
- The output isn't clipped, so it can go over full scale.
- Track samples under 1e-10 (-200 dB) are filtered as zeros.
