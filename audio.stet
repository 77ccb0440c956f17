// What the cleaner and the search agree on about the audio.

pub type SampleRate = Size where it >= 8000

// Nothing is learned or found from a track under this power of -63 dB. So faint a track has no leak
// to speak of. But its hum could predict the microphone's own, with weights far too large for the
// song that follows.
pub const least_track_power = 5e-7
