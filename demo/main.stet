// Finds the delay of a synthesized three-minute song, cleans it, and reports how that went. Given a
// folder, it also saves the song there, before and after, so that you can listen.

import io
import leakremover { Remover, Settings }
import ./song { sample_rate }

const song_seconds = 180
const report_seconds = 20
const playback_delay = 2400   // 50 ms
const longest_delay = 24_000  // 500 ms
const block_size = 256

// A mono WAV file of 16-bit samples.
fn wav(audio: [F32]) -> List<u8> {
  var file = copy "RIFF".bytes
  file.put_le32(u32(36 + 2 * audio.size))
  file.extend("WAVEfmt ")
  file.put_le32(16)  // the size of the format
  file.put_le16(1)   // PCM
  file.put_le16(1)   // channels
  file.put_le32(sample_rate)
  file.put_le32(2 * sample_rate)  // bytes a second
  file.put_le16(2)                // bytes a sample
  file.put_le16(16)               // bits a sample
  file.extend("data")
  file.put_le32(u32(2 * audio.size))
  for sample in audio {
    file.put_le16(u16.wrap((sample * 32_767.0).round().to_int_clamped(-32_768, 32_767)))
  }

  file
}

fn main() -> u8 {
  args = Env.args()
  if args.size > 1 { return io.report(2, "usage: demo [FOLDER]") }

  size = song_seconds * sample_rate
  track = song.track(size)
  voice = song.voice(size, intro_bars: 2)
  recorded = song.record(voice, song.leak(track, song.room(1), playback_delay))

  var remover = Remover.new(Settings { sample_rate, longest_delay }), audio = copy recorded
  started = Clock.monotonic()
  for start in 0..size by block_size {
    end = min(start + block_size, size)
    remover.clean(edit audio[start..end], track[start..end])
  }

  elapsed = Clock.monotonic() - started

  found = if remover.delay() is some(delay) { "{delay} samples" } else { "not found yet" }
  Console.print("played {playback_delay} samples late, and the delay in use is {found}")

  for second in 0..song_seconds by report_seconds {
    (start, end) = (second * sample_rate, (second + report_seconds) * sample_rate)
    decibels = song.improvement(voice[start..end], recorded[start..end], audio[start..end])
    Console.print(
      "{second} to {second + report_seconds} s: the leak is down {decibels.to_fixed(1)} dB"
    )
  }

  Console.print("cleaned {song_seconds} s of audio in {elapsed.float_seconds().to_fixed(2)} s")

  if args is [folder] {
    io.make_folders("{folder}")
    io.save("{folder}/before.wav", wav(recorded))
    io.save("{folder}/after.wav", wav(audio))
  }

  0
}
