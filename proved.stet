// A proof that an app could write for itself, from nothing but what the package makes public.
// Nothing here runs in a program that uses the package.

import ./leakremover { Remover, Settings, is_silent }

// What an app hands over for one block.
data Buffers { microphone: List<F32>, track: List<F32> }

// Whatever song has played, a pause of `delay + weights` samples, in any blocks, is enough for the
// recording to be untouched again. With a search, that's the longest delay.
fn a_pause_restores_the_recording(
  settings: Settings,
  song: [Buffers],
  pause: [Buffers],
  edit next: Buffers,
) {
  proved require every block in pause { is_silent(block.track) }
  proved require pause.sum(block => block.track.size)
    >= (settings.longest_delay else settings.delay) + settings.weights
  proved require is_silent(next.track)

  claim identical(next.microphone, old next.microphone)

  spec reach = (settings.longest_delay else settings.delay) + settings.weights
  var remover = Remover.new(settings)
  for block in song { hear(edit remover, block) }

  for at, block in pause {
    invariant remover.echo_left() <= max(reach - pause[..at].sum(done => done.track.size), 0)

    hear(edit remover, block)
  }

  remover.clean(edit next.microphone, next.track)
}

fn hear(edit remover: Remover, block: Buffers) {
  var audio = copy block.microphone
  remover.clean(edit audio, block.track)
}
