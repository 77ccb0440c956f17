// Turns a frame of audio into bins that are all about as loud.
//
// A few loud notes have nearly all of a song's power, but a note fits one lag as well as another
// that's a period later. The delay shows in the quiet bins between and above them. Leveling the
// bins also keeps a voice to the few that it's in, however loud it is.

import math { tau }
import ./audio { least_track_power }
import ./fourier { ComplexRow, Fourier, RowCount }
import ./rows { Row, lanes, shifted }

const widest_spread = 3

type Spread = Int where 0 <= it <= widest_spread

// A bin's level is the mean over `spread` bins on each side, and at least `floor` times the frame's
// mean power. A frame under `least_power` is taken as silent.
//
// The track's wide spread and high floor keep the shape of a steady note, whose skirts would pass
// for a click. The microphone's floor is low enough to hear a faint leak behind a loud voice.
pub table Source | spread: Spread | floor: F32 | least_power: F32 {
  track          | 3              | 1e-3       | F32(least_track_power)
  microphone     | 1              | 1e-7       | 1e-14
}

// The share of a frame's power that the window keeps.
const window_power: F32 = 0.375

// Each bin has been divided by its level.
pub type Spectrum {
  pub readonly bins: List<ComplexRow>,
  pub readonly levels: List<Row>,
  pub readonly is_silent: Bool = true,
} where levels.size == bins.size

pub fn Spectrum.new(rows: RowCount) -> Spectrum {
  Spectrum { bins: List.filled(rows, ComplexRow {}), levels: List.filled(rows, [F32(1); lanes]) }
}

pub type Whitener {
  pub readonly fourier: Fourier,
  // A Hann window.
  window: List<Row>,
  // The power of each bin, with `widest_spread` more rows at each end.
  powers: List<Row>,
}
  where window.size == fourier.rows() and window.size >= widest_spread,
    powers.size == window.size + 2 * widest_spread

pub fn Whitener.new(rows: RowCount) -> Whitener {
  var window = List.filled(rows, [F32(0); lanes])
  for r in 0..rows {
    for k in 0..lanes {
      window[r][k] = F32(0.5 - 0.5 * (tau * F64(r * lanes + k) / F64(rows * lanes)).cos())
    }
  }

  Whitener {
    fourier: Fourier.new(rows),
    window,
    powers: List.filled(rows + 2 * widest_spread, [F32(0); lanes]),
  }
}

pub fn Whitener.rows(self) -> Size { @window.size }

pub simd fn Whitener.whiten(edit self, edit spectrum: Spectrum, frame: [F32], source: Source) {
  require spectrum.bins.size == @rows(), frame.size == @rows() * lanes

  var sums = [F32(0); lanes]
  for r, weights in @window {
    var row = ComplexRow {}
    for k in 0..lanes { row.real[k] = weights[k] * frame[r * lanes + k] }
    for k in 0..lanes { sums[k] = row.real[k].mul_add(row.real[k], sums[k]) }
    spectrum.bins[r] = row
  }

  // The frame's energy is also the mean power of its bins.
  energy = sums.sum()
  spectrum.is_silent = energy < source.least_power * window_power * F32(frame.size)
  if spectrum.is_silent {
    spectrum.bins.fill(ComplexRow {})
    spectrum.levels.fill([1.0; lanes])
    return
  }

  @fourier.to_bins(edit spectrum.bins)
  @measure(spectrum.bins)
  (share, floor) = (1.0 / F32(2 * source.spread + 1), source.floor * energy)
  for r in 0..@rows() {
    var level = [F32(0); lanes], row = spectrum.bins[r]
    for near in r + widest_spread - source.spread..=r + widest_spread + source.spread {
      for k in 0..lanes { level[k] += @powers[near][k] }
    }

    for k in 0..lanes { level[k] = level[k].mul_add(share, floor).sqrt() }
    for k in 0..lanes { row.real[k] /= level[k] }
    for k in 0..lanes { row.imaginary[k] /= level[k] }
    spectrum.bins[r] = row
    spectrum.levels[r] = level
  }
}

inline fn Whitener.measure(edit self, bins: [ComplexRow]) {
  require bins.size == @rows()

  for r, row in bins { @powers[widest_spread + r] = row.dot(row) }

  // The bins after the last row's are in the first row, one lane further on.
  for r in 0..widest_spread {
    (first, last) = (@powers[widest_spread + r], @powers[bins.size + r])
    @powers[widest_spread + bins.size + r] = shifted(first, first[0])
    for k in 0..lanes { @powers[r][(k + 1) % lanes] = last[k] }
  }
}
