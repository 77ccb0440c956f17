// Follows the microphone's constant offset, so that it's neither learned from nor taken for sound.
//
// It's the mean of the output. The recording's mean would waver with the leak, and hide how clean a
// breath is. The error's would waver with a wrong prediction, which the limiter keeps out.

import ./audio { SampleRate }

// The mean is of all the samples so far, until they span a quarter of a second. So it's right from
// the first one, and an offset of any size leaves the same sound behind.
const memories_per_second = 4

pub type Offset {
  memory: Size,
  counted: Size = 0,
  // One over `counted`.
  share: F64 = 1.0,
  // In single precision, the steps would be too small to move it.
  mean: F64 = 0.0,
}

pub fn Offset.new(sample_rate: SampleRate) -> Offset {
  Offset { memory: sample_rate / memories_per_second }
}

// The offset in the next sample of the recording.
pub inline fn Offset.level(self, heard: F32) -> F32 {
  if @counted == 0 { heard } else { F32(@mean) }
}

// Counts a sample of output.
pub inline fn Offset.add(edit self, output: F32) {
  // A microphone may start with zeros, which say nothing of its offset.
  if @counted == 0 and output == 0.0 { return }
  if @counted < @memory {
    @counted += 1
    @share = 1.0 / F64(@counted)
  }

  @mean = @share.mul_add(F64(output) - @mean, @mean)
}

// A claim can't call a method that edits, so this makes the call on a copy.
pub fn Offset.added(take self, output: F32) -> Offset {
  claim never panics

  @add(output)
  self
}
