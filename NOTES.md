# Notes

## Open questions
- SPEC.md doesn't say what to do with a sample that can't be audio, such as a NaN. One would spoil the weights for good, so its whole block is refused.

## Rules that must always hold
1. If the track is silent throughout, my recording comes through untouched.
2. However the app cuts the audio into blocks, I get exactly the same result.
3. What I get is what a plain filter would give, apart from rounding.
4. The track gets much quieter in my recording, and singing loudly over it doesn't bring it back or spoil my voice.
5. A bad block changes neither my recording nor what has been learned.
6. Cleaning a block never allocates memory or crashes, so it's safe in an audio callback.

## Other rules
- After 32 zeros in a row, the microphone counts as muted. Its output stays silent, and what was learned is kept.
