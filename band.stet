// Decides whether a leak is dull, and so which frequencies its echoes are judged by.
//
// A speaker or a microphone may not pass all of the track. So the wide band leaves out the bass,
// and the narrow one leaves out the treble too. A trial uses the narrow band if its echoes are
// clearly more complete there, after a discount for how little that band proves.

import ./audio { SampleRate }

// What's between these is about what a telephone passes.
const bass_hertz = 300
const treble_hertz = 3000

// A leak is dull if it's this many times as complete in the narrow band, after the discount.
const dull_ratio: F32 = 2.0

// The discount is lighter if an echo has no treble at all, which is when it's this many times as
// complete in the narrow band before any discount. It then keeps this share.
const no_treble_ratio: F32 = 25.0
const no_treble_share: F32 = 0.68

pub type Band = wide | narrow

// The first bin that's above the bass, and the first that's in the treble.
pub data Edges { bass_end: Size, treble_start: Size }

pub fn Edges.new(sample_rate: SampleRate, frame_size: Size) -> Edges {
  Edges {
    bass_end: frame_size / (sample_rate / bass_hertz),
    treble_start: frame_size.mul_div(treble_hertz, sample_rate, :floor) else never,
  }
}

// In each band, about 1 if all of the track is in the recording, and 0 if some is plainly missing,
// as when a voice is in step with just one of its notes, or its chords repeat and its drums don't.
pub data Completeness { wide: F32 = 0.0, narrow: F32 = 0.0 }

// Chords that repeat are still about half of the narrow band. So that counts for less, and only by
// its square if the recording has some treble, where the drums could have shown themselves.
pub fn Completeness.discounted(wide: F32, narrow: F32) -> Completeness {
  share = if narrow > no_treble_ratio * wide { no_treble_share } else { narrow.clamp(0.0, 1.0) }
  Completeness { wide, narrow: share * narrow }
}

pub fn Completeness.in_band(self, band: Band) -> F32 {
  match band {
    :wide => @wide
    :narrow => @narrow
  }
}

pub fn Completeness.or_better(self, other: Completeness) -> Completeness {
  Completeness { wide: max(@wide, other.wide), narrow: max(@narrow, other.narrow) }
}

// The band to judge a leak in, given the best completeness of any of its echoes.
pub fn band_for(best: Completeness) -> Band {
  if best.narrow > dull_ratio * best.wide { :narrow } else { :wide }
}
