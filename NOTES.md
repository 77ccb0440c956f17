# Notes

## Open questions
- The spec nudges all the weights after each sample. Is it enough that every prediction is as if it did? Each weight gets each sample's nudge, in order and by vector instructions, but up to 12 samples late, and the predictions in between allow for that. A filter that works by Fourier transforms was taken to be another method, and wasn't tried.
- Is 0.002 close enough to the plain version, just after learning has started over? It was taken to be, since the spec allows for summing in another order, and that alone moves the plain version about as far. Staying within 0.00001 there would take a gentler way to start over, which would change how the room is relearned.
- Should a leak that's far louder than the track be learned? At 50 times the track's level, the demo's is under 1 dB down after a minute. The app is asked to hand over a louder track, since the term that slows this also keeps loud sounds from blowing up the weights. A setting for the leak's expected level would do too.
- May a track that starts before it leaks cost 10 to 20 seconds, as with a speaker that wakes 50 ms late? It was left so. Trusting the first clean moment for less than eight seconds would let a pure note pass for leak sooner, with headphones too.
- If the singer starts with the track, should the recording pass through until the first breath? Now the filter learns from the voice, and with headphones adds about as much as the demo's whole leak for five seconds. Passing it through would need a way to know a breath when none has been heard.
- Is it acceptable that a pure, in-tune note with no breath is spoiled after about ten seconds? A loud one came out 10 dB worse than it went in. The other choice is never to start over unless the app makes a new `Remover`.
- Should the package take an offset out of the microphone's audio for learning? It was left to the app. One of 0.003 costs 7 dB.
- Should a refused block still move the track on? A refusal changes nothing, so an app that skips the block gets a leak that's 3 dB louder for `delay + weights` samples.

## Rules that must always hold
1. If the track is silent throughout, my recording comes through untouched.
2. However the app cuts the audio into blocks, I get exactly the same result.
3. What I get is what a plain filter would give, apart from rounding.
4. The track gets much quieter in my recording, and once the room has been learned, singing a long phrase, loud or soft, doesn't bring it back or spoil my voice.
5. A bad block changes neither my recording nor what has been learned.
6. Cleaning a block never allocates memory or crashes, so it's safe in an audio callback.
7. My recording never comes out more than twice as loud as it has been.

## Other rules
- The limits in tests/singing.stet, and the first eight in tests/long_phrases.stet, are how much of the leak the owner says has to go.
- After 32 zeros in a row, the microphone counts as muted. Its output stays silent, and what was learned is kept.
- Once the track has been silent for `delay + weights` samples, the recording is untouched until it plays again, and what was learned is kept.
- However quiet the microphone was before, as with headphones, a new leak is learned in 8 to 12 seconds if nobody sings, or about 14 if it's twice as loud as the track.
- The output isn't clipped at full scale. The prediction is faded out as the peak that it leaves goes from two to three times the recording's, over the last 50 ms or so.
- Learning slows for a track under -60 dB, and stops at -63 dB. What was learned is still subtracted.
- Track samples under 1e-10 (-200 dB) are filtered as zeros.
