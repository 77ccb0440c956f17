// Draws a song, a singer, a room and the settings for a search.

import leakremover { SampleRate, Settings, WeightCount }
import random
import /demo/song { Echo }
import ./any_song { Song }
import ./takes { Due, Take }

// Frames last longest at 25 kHz, and shortest at 48 kHz.
const rates: List<SampleRate> = [8000, 11_025, 16_000, 22_050, 25_000, 44_100, 48_000, 96_000]

pub data Draw {
  name: Text,
  settings: Settings,
  longest: Size,
  track: List<F32>,
  voice: List<F32>,
  // Its strongest echo comes first, at a lag of 0.
  room: List<Echo>,
}

pub fn Draw.new(edit rng: random.Rng, seed: Int, length: Size, has_drums: Bool = true) -> Draw {
  rate = if seed == 0 { 192_000 } else { rates[seed % rates.size] }
  drawn = Song { ..Song(edit rng, rate), has_drums, length: length + 8 }
  longest = if rng.chance(0.3) { rate } else { rng.between(rate / 5, rate) }
  weights = if rng.chance(0.5) { (rate * 16 / 1000).round_up(64) } else { 64 * rng.between(1, 16) }

  // Half of the singers come in with the band, and some microphones have an offset.
  skipped = if rng.chance(0.5) { 8 * drawn.beat } else { 0 }
  offset = F32(if rng.chance(0.3) { 0.1 * rng.float() - 0.05 } else { 0.0 })
  Draw {
    name: "song {seed} at {rate} Hz",
    settings: Settings { sample_rate: rate, longest_delay: longest, weights: WeightCount(weights) },
    longest,
    track: drawn.track(edit rng)[skipped..skipped + length * rate].list(),
    voice: drawn.voice(edit rng)[skipped..skipped + length * rate].map(sample => sample + offset),
    room: any_room(edit rng, rate),
  }
}

// A room of either sign, which is as loud as usual or down to a tenth of that.
pub fn any_room(edit rng: random.Rng, rate: Size) -> List<Echo> {
  echoes = any_song.room(edit rng, rate)
  factor = F32(0.1.pow(rng.float()) * if rng.chance(0.5) { 1.0 } else { -1.0 })
  echoes.map(echo => Echo { lag: echo.lag - echoes[0].lag, gain: factor * echo.gain })
}

pub fn Draw.leak(self, lag: Size) -> List<F32> { song.leak(@track, @room, lag) }

pub fn Draw.second(self, sample: Size) -> F64 { F64(sample) / F64(@settings.sample_rate) }

pub fn Draw.follows(self, what: Str, leak: [F32], echoes: [Due]) -> Bool {
  Take(@settings, @track, @voice, leak).follows("{what}, {@name}", echoes)
}

pub fn Draw.due(self, lag: Size, from: Size, seconds: F64) -> Due {
  Due { lag, after: @second(from), by: @second(from) + seconds }
}

pub fn Draw.retake(self, delay: Size, leak: [F32]) -> Take {
  Take(Settings { ..@settings, delay }, @track, @voice, leak)
}

// Silences a few stretches of up to `longest` samples, from the sample `from` on.
pub fn interrupt(edit rng: random.Rng, edit audio: [F32], from: Size, longest: Size) {
  for _ in 0..rng.between(1, 4) {
    start = rng.between(from, audio.size)
    audio[start..min(start + rng.below(longest), audio.size)].fill(0.0)
  }
}
