// Says which samples to clean: those where the track can be heard, and the microphone is on.

import ./tape { group }

// A live microphone never gives this many zeros in a row. A muted one has no leak to subtract, and
// would look like a perfect result, which would put off learning.
const muted_after = 32

pub type Gate {
  // How many samples a sound of the track can be heard for, and how many are left for its last one.
  pub readonly reach: Int,
  pub readonly audible_for: Int = 0,
  zeros_heard: Size = 0,
} where reach >= group and 0 <= audible_for < reach

pub fn Gate.new(reach: Int) -> Gate {
  require reach >= group

  Gate { reach }
}

// Counts a sample, and says whether to clean it.
pub inline fn Gate.admits(edit self, heard: F32, played: F32) -> Bool {
  @zeros_heard = if heard == 0.0 { min(@zeros_heard + 1, muted_after) } else { 0 }
  if played != 0.0 { @audible_for = @reach }
  if @audible_for == 0 { return false }
  @audible_for -= 1
  @zeros_heard < muted_after
}

// Counts a whole group if it's sure to admit every sample, and otherwise changes nothing.
pub inline fn Gate.admits_group(edit self, heard: [F32], played: [F32]) -> Bool {
  require heard.size == group, played.size == group

  claim identical(self, if result { (old self).after(heard, played, group) } else { old self })
  claim if result { (old self).admits_all(heard, played) }

  if @audible_for < group or @zeros_heard >= muted_after - group { return false }
  if heard[group - 1] != 0.0 and played[group - 1] != 0.0 {
    (@zeros_heard, @audible_for) = (0, @reach - 1)
  } else {
    for i in 0..group { _ = @admits(heard[i], played[i]) }
  }

  true
}

// The gate after it has counted the first `count` samples, one at a time.
pub spec fn Gate.after(self, heard: [F32], played: [F32], count: Int) -> Gate {
  require 0 <= count <= heard.size, count <= played.size
  decreases count

  if count == 0 { return self }
  @after(heard, played, count - 1).stepped(heard[count - 1], played[count - 1]).0
}

pub spec fn Gate.admits_all(self, heard: [F32], played: [F32]) -> Bool {
  heard.size == played.size
    and every i in 0..played.size { @after(heard, played, i).stepped(heard[i], played[i]).1 }
}

// A claim can't call a method that edits, so this makes the call on a copy.
pub fn Gate.stepped(take self, heard: F32, played: F32) -> (Gate, Bool) {
  claim never panics

  is_admitted = @admits(heard, played)
  (self, is_admitted)
}
