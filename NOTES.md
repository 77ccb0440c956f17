# Notes

## Open questions
- SPEC.md doesn't say what to do with a sample that can't be audio. A NaN or a huge number would spoil the weights for good, so a block with a sample that isn't from -1000 to 1000 is refused whole.
- SPEC.md doesn't say how much of the leak has to go. test/singing.sh asks for a little less than was measured.

## Rules that must always hold
1. If the track is silent throughout, my recording comes through untouched.
2. However the app cuts the audio into blocks, I get exactly the same result.
3. What I get is what a plain filter would give, apart from rounding.
4. The track gets much quieter in my recording, and once it's been learned, singing a loud phrase over it doesn't bring it back or spoil my voice.
5. A bad block changes neither my recording nor what has been learned.
6. Cleaning a block never allocates memory or crashes, so it's safe in an audio callback.

## Other rules
- After 32 zeros in a row, the microphone counts as muted. Its output stays silent, and what was learned is kept.
- Once the track has been silent for `delay + weights` samples, the recording is untouched until it plays again, and what was learned is kept.
- The output isn't clipped, so it can go over full scale.
- Track samples under 1e-10 (-200 dB) are filtered as zeros.
