// Whatever the track's first three seconds are like, two seconds of the band teach the room. And
// however soon the singer comes in, a phrase isn't taken for such a leak. One rule without the
// other would be easy to meet.

import leakremover { SampleRate, Settings, WeightCount }
import random
import /demo/song { Echo, bar, beat, hertz, sample_rate }
import /tests/helpers/any_song { Song }
import /tests/helpers/demo_song { given, leak_of, mellow, size }
import /tests/helpers/report { exit_code, meets }
import /tests/helpers/sounds { pure_note, scaled, silence, silenced }
import /tests/helpers/takes { Take, cleaned }

const draws = 48
const seconds = 16

fn demo_openings() -> List<Bool> {
  (track, voice) = (song.track(size), song.voice(size, intro_bars: 2))
  leak = leak_of(track, given.delay)
  bass = pure_note(55.0, 0.15, 4 * beat, sample_rate)
  tuning = pure_note(440.0, 0.2, 3 * sample_rate, sample_rate) + silence(sample_rate)
  dying = List.filled_by(3 * sample_rate, i => tuning[i] * F32((-F64(i) / 30_000.0).exp()))
  var rng = random.new(1)
  cough = silenced(List.filled_by(dying.size, _ => F32(0.1 * rng.normal())), 130_000)

  late = Take(given, track, voice, silenced(leak, sample_rate / 10))
  later = Take(given, track, voice, silenced(leak, 2 * sample_rate))
  too_late = Take(given, track, voice, silenced(leak, 6 * sample_rate))
  small = Take(given, bass + track, silence(bass.size) + voice, silence(bass.size) + leak)
  tuned =
    Take(given, tuning + track, silence(tuning.size) + voice, leak_of(tuning + track, given.delay))
  short = Take(given, track, silenced(song.voice(size, intro_bars: 0), beat), scaled(leak, 0.1))
  (blare, soft) = (scaled(tuning, 4.0), scaled(track, 0.05))
  blared =
    Take(given, blare + soft, silence(blare.size) + voice, leak_of(blare + soft, given.delay))
  rung = Take(given, dying + track, cough + voice, silence(dying.size) + leak)
  [
    meets("a speaker that's 0.1 s late", late.gain(5.0, 15.0), 13.0),
    meets("a speaker that's 2 s late", later.gain(5.0, 15.0), 10.0),
    meets("a speaker that's 6 s late, as a change of room", too_late.gain(26.0, 60.0), 12.0),
    meets("a bass note that doesn't leak", small.gain(5.0, 15.0), 12.0),
    meets("a tuning note", tuned.gain(10.0, 20.0), 13.0),
    meets("a loud note and a soft band", blared.gain(10.0, 20.0), 12.0),
    meets("a cough as a note dies away", rung.gain(10.0, 20.0), 13.0),
    meets("an introduction of one beat", short.gain(5.0, 15.0), 12.0),
  ]
}

// A song from the start of a bar, with singing all through it. `notes` are those of its first
// chord.
data Performance {
  settings: Settings,
  band: List<F32>,
  voice: List<F32>,
  notes: [Int; 3],
  room: List<Echo>,
}

data Demo { track: List<F32>, voice: List<F32> }

fn Performance.draw(edit rng: random.Rng, demo: Demo, is_demo: Bool) -> Performance {
  rate = SampleRate(if is_demo { sample_rate } else { [8000, 16_000, 44_100][rng.below(3)] })
  settings = Settings {
    sample_rate: rate,
    delay: if rng.chance(0.25) { rng.below(24) } else { rng.below(rate / 10) },
    weights: WeightCount((rate * 16 / 1000).round_up(64)),
  }

  (count, level) = (seconds * rate, F32(0.1.pow(rng.float())))
  room = any_song.room(edit rng, rate).map(echo => Echo { ..echo, gain: level * echo.gain })
  if is_demo {
    chord = rng.below(song.chords.size)
    (start, end) = (chord * bar, chord * bar + count)
    (band, voice) = (demo.track[start..end], demo.voice[start..end])
    return Performance { settings, band, voice, notes: song.chords[chord], room }
  }

  drawn = Song(edit rng, rate)
  (start, end) = (8 * drawn.beat, 8 * drawn.beat + count)
  Performance {
    settings,
    band: copy drawn.track(edit rng)[start..end],
    voice: copy drawn.voice(edit rng)[start..end],
    notes: drawn.chords[2 % drawn.chords.size],
    room,
  }
}

fn Performance.leak(self, track: [F32]) -> List<F32> { song.leak(track, @room, @settings.delay) }

type Opening = late_speaker | swelling_speaker | other_room | lost_note | tuning_note | late_tuning

// The band plays alone for two seconds after the opening. The next ten have to gain about as much
// as if the remover had been made when the opening was over, or 0.7 seconds later. It takes that
// long to tell the leak from a voice, and a chord that's only played in that time isn't learned.
fn is_learned(seed: Int, demo: Demo) -> Bool {
  var rng = random.new(seed)
  drawn = Performance.draw(edit rng, demo, seed / Opening.all.size % 2 == 0)
  rate = drawn.settings.sample_rate
  opening = Opening.all[seed % Opening.all.size]
  length = if rng.chance(0.3) { 3 * rate } else { rng.between(rate / 20, 3 * rate) }

  // Neither a faint lead-in nor a rest after a note counts toward the three seconds.
  lead_in = List.filled_by(rng.below(2) * 6 * rate, _ => F32(1e-4 * (rng.float() - 0.5)))
  note = pure_note(55.0 * 16.0.pow(rng.float()), 0.3 * 0.1.pow(rng.float()), length, rate)
  rest = silence(rng.below(2) * rng.below(3 * rate))
  has_note = opening is :lost_note | :tuning_note | :late_tuning
  before = if has_note { lead_in + note + rest } else { copy lead_in }
  over = before.size + if has_note { 0 } else { length }

  track = before + drawn.band
  var leak = drawn.leak(track)
  match opening {
    :late_speaker | :lost_note => leak[..over].fill(0.0)
    :swelling_speaker => {
      for i in 0..length {
        leak[over - length + i] *= F32(1e-3.pow(1.0 - F64(i) / F64(length)))
      }
    }
    :other_room => {
      other = song.leak(track, any_song.room(edit rng, rate), drawn.settings.delay)
      leak = scaled(other[..over], 0.1) + leak[over..]
    }
    :tuning_note => {}
    :late_tuning => leak[..lead_in.size + rng.below(length)].fill(0.0)
  }

  (start, end) = (over + 2 * rate, over + 12 * rate)
  voice = silenced(silence(before.size) + drawn.voice, start)
  recorded = song.record(voice, leak)
  gains = [0, over, over + rate * 7 / 10].map(made => {
    audio = recorded[..made] + cleaned(drawn.settings, recorded[made..], track[made..])
    song.improvement(voice[start..end], recorded[start..end], audio[start..end])
  })

  // Another room also leaves wrong weights, which stay wrong for chords that haven't come again.
  least = min(gains[1], gains[2]) - if opening is :other_room { 6.0 } else { 3.0 }
  meets("opening {seed}, {opening.name} at {rate} Hz", gains[0], least)
}

type Phrase = bright | mellow | pure | nearly_pure

// The singer comes in after a short introduction, and doesn't stop. Until the eighth second, what
// the introduction taught has to be kept, and the voice left alone.
fn is_spared(seed: Int, demo: Demo) -> Bool {
  var rng = random.new(1000 + seed)
  phrase = Phrase.all[seed % Phrase.all.size]
  drawn = Performance.draw(edit rng, demo, phrase is :mellow or seed / Phrase.all.size % 2 == 0)
  rate = drawn.settings.sample_rate
  (start, end) = (rng.between(rate * 6 / 10, 3 * rate), 8 * rate)
  (pitch, level) = (hertz(drawn.notes[rng.below(3)]), 0.3 * 0.3.pow(rng.float()))
  skipped = (4 + (song.chords.find(drawn.notes) else 0)) * bar
  voice = match phrase {
    :bright => silenced(drawn.voice[..end], start)
    :mellow => silenced(mellow(seed)[skipped..skipped + end], start)
    :pure => silence(start) + pure_note(pitch, level, end - start, rate)
    :nearly_pure => silence(start) + pure_note(1.002 * pitch, level, end - start, rate)
  }

  track = drawn.band[..end]
  sung = Take(drawn.settings, track, voice, scaled(drawn.leak(track), 0.3))
  meets("phrase {seed}, {phrase.name} at {rate} Hz", sung.gain_in_samples(start, end), 5.0)
}

fn main() -> u8 {
  count = 4 * bar + seconds * sample_rate
  demo = Demo { track: song.track(count), voice: song.voice(count, intro_bars: 0) }
  results = demo_openings()
    + List.filled_by(draws, seed => is_learned(seed, demo))
    + List.filled_by(draws, seed => is_spared(seed, demo))

  exit_code(results)
}
