// The room is learned in the introduction, wherever the first notes and their echoes fall.

import leakremover { Remover, Settings, WeightCount }
import math { tau }
import ./session { meets }
import /demo/song { bar, beat, sample_rate }

// Two bars of introduction, and two phrases.
const size = 6 * bar

// A bar with a click on each beat.
fn count_in() -> List<F32> {
  List.filled_by(bar, i => {
    time = F64(i % beat) / F64(sample_rate)
    if time < 0.02 {
      F32(0.5 * (tau * 1000.0 * time).sin() * (-240.0 * time).exp())
    } else {
      F32(0)
    }
  })
}

// A song to sing to, and what's played before it.
data Take { opening: [F32], track: [F32], voice: [F32] }

// The decibels gained in the two phrases. The room's echoes come `slack` samples after the delay.
fn Take.gain(self, room: [song.Echo], delay: Size, slack: Size, weights: WeightCount) -> F64 {
  (track, voice) = (@opening + @track, List.filled(@opening.size, F32(0)) + @voice)
  recorded = song.record(voice, song.leak(track, room, delay + slack))
  var remover = Remover.new(Settings { sample_rate, delay, weights }), audio = copy recorded
  remover.clean(edit audio, track)

  from = @opening.size + 2 * bar
  song.improvement(voice[from..], recorded[from..], audio[from..])
}

fn main() -> u8 {
  (track, voice, clicks) = (song.track(size), song.voice(size, intro_bars: 2), count_in())
  room = song.room(1)
  direct = Take { opening: [], track, voice }
  counted = Take { ..direct, opening: clicks }
  results = [
    meets("a delay of 4,400", direct.gain(room, 4400, 200, 1024), 13.0),
    meets("a delay of 4,600", direct.gain(room, 4600, 200, 1024), 13.0),
    meets("a count-in", counted.gain(room, 3700, 0, 2048), 9.0),
    meets("a delay that isn't known", direct.gain(room, 0, 4900, 8192), 3.0),
  ]

  if results.has(false) { 1 } else { 0 }
}
