// Says what a rival's showing in a trial is worth: whether it's an echo at all, whether it beats
// the holder, and how far its win counts toward setting the delay.

import ./band { Band }
import ./correlation { least_sharpness }
import ./witness { Witness }

// A frame's mean vote is 0.8 by chance, and up to 1.9 for a voice that starts each note on the
// beat.
const least_vote: F32 = 2.0

// A rival has to have earned this share of its score in the trial, so that it isn't just an old
// one.
const least_fresh: F32 = 0.25

// A rival has to be 2 dB stronger than the holder, so that two equal echoes don't take turns.
pub const margin: F32 = 1.25

// Notes alone measure an echo at just their own pitches, where reflections and the other speaker
// can make it seem 5 dB weaker. So the margin grows to 6 dB as the rival's sharpness falls from
// about 13 to 8. In the narrow band, notes outweigh the drums even if the peak is sharp.
const widest_margin: F32 = 2.0
const narrow_margin: F32 = 1.5
const margin_times_sharpness: F32 = 16.0

// A rival's win is contested unless it's this much over that margin.
const contested_within: F32 = 0.75

// In a pause, a later echo is still heard when the holder's is over. So a rival can't win if it was
// heard in more than this many times the holder's frames.
const most_frames_ratio: F32 = 2.0

// Drums give a sharpness of 20 to 100, even through a speaker that leaves much of them out. So a
// peak that's sharper than this is clear, however incomplete.
const drums_sharpness: F32 = 16.0

// Drums with no treble give 8 to 16. Notes alone give 5 to 15, but so can a voice that's exactly in
// step, or the chords of a beat later. Times their completeness, those come to at most about 3.
const clear_sharpness: F32 = 6.0
const clear_sharpness_times_completeness: F32 = 3.6

// Any other peak only counts if it's more complete than this.
const faint_completeness: F32 = 0.3

// How far a win counts.
pub table Evidence | credit: Size {
  faint            | 1
  contested        | 3
  clear            | 4
}

// Moving the delay takes more than finding it does, since that loses what has been learned.
pub const credit_to_find = 4
pub const credit_to_move = 8

// Whether a witness matched the track more than chance would, in a trial of this many frames.
// Silent ones don't count against it, up to half of the trial.
pub fn beats_chance(witness: Witness, frames: Size) -> Bool {
  witness.votes > least_vote * max(witness.frames, F32(frames) / 2.0)
}

// Whether the trial gave a witness enough of the score that its lag has now.
pub fn is_fresh(witness: Witness, score: F32) -> Bool { witness.score() / score > least_fresh }

// What the strongest rival's win is worth, if anything, given how sharp its peak is.
pub fn evidence_for(rival: Witness, holder: Witness?, sharpness: F32, band: Band) -> Evidence? {
  evidence = try evidence_of(sharpness, rival.completeness().in_band(band))
  match contest(rival, holder else return evidence, sharpness, band) {
    :lost => none
    // Muting or one chord can tip a trial either way, so it takes more of them to unseat an echo
    // that's still there.
    :close if evidence is :clear => :contested
    :close | :won => evidence
  }
}

fn evidence_of(sharpness: F32, completeness: F32) -> Evidence? {
  if sharpness > drums_sharpness { return :clear }
  if sharpness > clear_sharpness and sharpness * completeness > clear_sharpness_times_completeness {
    return :clear
  }

  if sharpness > least_sharpness and completeness > faint_completeness { :faint } else { none }
}

type Contest = lost | close | won

fn contest(rival: Witness, holder: Witness, sharpness: F32, band: Band) -> Contest {
  (strength, held) = (rival.strength(band), holder.strength(band))
  needed = margin_to_move(sharpness, band)
  if strength <= needed * held or rival.frames > most_frames_ratio * holder.frames { return :lost }
  if strength < (needed + contested_within) * held { :close } else { :won }
}

// How many times as strong as the holder a rival has to measure, to be clearly stronger.
fn margin_to_move(sharpness: F32, band: Band) -> F32 {
  least = match band {
    :wide => margin
    :narrow => narrow_margin
  }

  (margin_times_sharpness / sharpness).clamp(least, widest_margin)
}
