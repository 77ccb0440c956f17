// Works out each sample's gain, from how loud the error and the track have just been.

import ./audio { SampleRate, least_track_power }
import ./frame { error_floor }
import ./rows { WeightCount, larger }

// The share of the error that a nudge removes when nobody is singing.
pub const learning_rate = 0.04

// Learning is at half speed when the error has this many times its cleanest power, beside the
// track's. Beyond that it slows by the square.
pub const singing_ratio = 45.0

// The error's power is added to the track's, this many times over. That limits a nudge even before
// the first breath has been heard.
const caution = 3.0

// To the probe, a new leak is worth about 1, and a breath up to about this. Without a limit, a
// moment of near silence would outweigh all of the next minute, and a new leak would go unnoticed.
const most_worth = 1000.0

// A power of -100 dB, which keeps divisors from zero, and the track's level from becoming
// subnormal.
const track_floor = 1e-10

// What each sample needs is in single precision, and scaled to save multiplications: the track's
// power is times the window's size, and the error's is over the attack.
pub type Levels {
  // Times this, the error's level is on the track's scale.
  error_scale: F64,
  // The share of the error's power that's kept for the next sample, and of a level that's lost.
  kept: F32,
  release: F32,
  energy_floor: F32,
  // One over the window's energy at `least_track_power`.
  per_least_energy: F32,
  caution: F32,
  // Turns the ratio of the two levels into how much the error seems to be singing.
  alertness: F32 = 0.0,
  // The error's power over the last millisecond or so.
  error_power: F32 = 0.0,
  // Levels follow a power up at once, and down over about 10 ms.
  error: F32 = 0.0,
  track: F32 = 0.0,
}

pub fn Levels.new(sample_rate: SampleRate, window_size: WeightCount) -> Levels {
  attack = 750.0 / F64(sample_rate)
  Levels {
    error_scale: attack * F64(window_size),
    kept: F32(1.0 - attack),
    release: F32(96.0 / F64(sample_rate)),
    energy_floor: F32(track_floor * F64(window_size)),
    per_least_energy: F32(1.0 / (least_track_power * F64(window_size))),
    caution: F32(caution * attack * F64(window_size)),
  }
}

pub fn Levels.restart(edit self) {
  (@alertness, @error_power, @error, @track) = (0.0, 0.0, 0.0, 0.0)
}

// Sets the cleanness that singing is told from.
pub fn Levels.compare_with(edit self, cleanest: F64) {
  @alertness = F32(cleanest / singing_ratio * (@error_scale / learning_rate.sqrt()))
}

pub inline fn Levels.floored(self, energy: F32) -> F32 { energy + @energy_floor }

// How far a window with this energy is learned from: 0 at the least power, and 1 from twice that.
pub inline fn Levels.audible(self, energy: F32) -> F32 {
  share = larger(energy.mul_add(@per_least_energy, -1.0), 0.0)
  if share < 1.0 { share } else { 1.0 }
}

// Takes the next sample of the error and the window's energy, and returns the gain for the nudge.
// Without the terms for singing, that's learning_rate * error / energy.
//
// Each sample waits for the last one's gain, so the steps from `error` to the result are kept few.
pub inline fn Levels.gain(edit self, error: F32, energy: F32) -> F32 {
  track_power = @floored(energy)
  @error_power = error.mul_add(error, @error_power.mul_add(@kept, F32(error_floor)))
  @error = larger(@error_power, @error.mul_add(-@release, @error))
  @track = larger(track_power, @track.mul_add(-@release, @track))

  // If this overflows, the gain is zero, as it should be.
  singing = @error * (@alertness / @track)
  @audible(energy) * error
    / (@error.mul_add(@caution, track_power) * singing.mul_add(singing, F32(1.0 / learning_rate)))
}

// The probe learns from what the filter passes over, and most from the cleanest of that.
pub inline fn Levels.worth(self, energy: F32) -> F64 {
  level = F64(@error)
  singing = level * F64(@alertness / @track)
  squared = singing * singing
  worth =
    squared * F64(@floored(energy)) / ((squared + 1.0 / learning_rate) * (level * @error_scale))
  if worth < most_worth { worth } else { most_worth }
}
