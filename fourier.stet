// Fourier transforms for the search, on whole rows at a time.
//
// Samples are in order, 16 to a row. Frequencies go down the rows first: with `n` rows, the bin
// `r + n * k` is in lane `k` of row `r`. So no step has to move a number from one row to another.

import math { tau }
import ./rows { Row, lanes }

// It also has to be a power of two, or the answers are wrong.
pub type RowCount = Int where 64 <= it <= 1 << 50 and it % 64 == 0

// Sixteen complex numbers.
pub data ComplexRow { real: Row = [0.0; lanes], imaginary: Row = [0.0; lanes] }

// The number that's `turns` turns clockwise from 1.
fn rotation(turns: F64) -> (F32, F32) { (F32((tau * turns).cos()), F32(-(tau * turns).sin())) }

fn rotations(step: F64) -> ComplexRow {
  var row = ComplexRow {}
  for k in 0..lanes { (row.real[k], row.imaginary[k]) = rotation(step * F64(k)) }
  row
}

// Adds the product of `row` and one number to each lane.
inline fn ComplexRow.add_product(edit self, row: ComplexRow, real: F32, imaginary: F32) {
  for k in 0..lanes {
    @real[k] = row.real[k].mul_add(real, imaginary.mul_add(-row.imaginary[k], @real[k]))
  }

  for k in 0..lanes {
    @imaginary[k] = row.real[k].mul_add(imaginary, row.imaginary[k].mul_add(real, @imaginary[k]))
  }
}

pub inline fn ComplexRow.plus(self, other: ComplexRow) -> ComplexRow {
  var sum = self
  for k in 0..lanes { sum.real[k] += other.real[k] }
  for k in 0..lanes { sum.imaginary[k] += other.imaginary[k] }
  sum
}

inline fn ComplexRow.minus(self, other: ComplexRow) -> ComplexRow {
  var difference = self
  for k in 0..lanes { difference.real[k] -= other.real[k] }
  for k in 0..lanes { difference.imaginary[k] -= other.imaginary[k] }
  difference
}

pub inline fn ComplexRow.times(self, other: ComplexRow) -> ComplexRow {
  var product = ComplexRow {}
  for k in 0..lanes {
    product.real[k] = @real[k].mul_add(other.real[k], -@imaginary[k] * other.imaginary[k])
  }

  for k in 0..lanes {
    product.imaginary[k] = @real[k].mul_add(other.imaginary[k], @imaginary[k] * other.real[k])
  }

  product
}

// In each lane, the real part of one number times the other's conjugate.
pub inline fn ComplexRow.dot(self, other: ComplexRow) -> Row {
  var row = [F32(0); lanes]
  for k in 0..lanes {
    row[k] = @real[k].mul_add(other.real[k], @imaginary[k] * other.imaginary[k])
  }

  row
}

pub type Fourier {
  // The rotations that go between the transform down the rows and the one across each row.
  twiddles: List<ComplexRow>,
  // The rotations for butterflies that are `half` rows apart are from `half` to `2 * half`.
  turns: List<(F32, F32)>,
  // The matrix of a transform across a row.
  matrix: [ComplexRow; lanes],
} where turns.size == twiddles.size

pub fn Fourier.new(rows: RowCount) -> Fourier {
  claim result.rows() == rows

  var matrix = [ComplexRow {}; lanes]
  for k in 0..lanes { matrix[k] = rotations(F64(k) / F64(lanes)) }
  Fourier {
    twiddles: List.filled_by(rows, r => rotations(F64(r) / F64(rows * lanes))),
    turns: List.filled_by(rows, i => {
      half = F64(i.bit_width() - 1).exp2()
      rotation((F64(i) - half) / (2.0 * half))
    }),
    matrix,
  }
}

pub fn Fourier.rows(self) -> Size { @twiddles.size }

// Turns samples into bins.
pub simd fn Fourier.to_bins(self, edit rows: [ComplexRow]) {
  require rows.size == @rows()

  @transform_down(edit rows)
  for r in 0..rows.size { rows[r] = @across(rows[r].times(@twiddles[r])) }
}

// The same transform, from the order of bins to that of samples. After `to_bins`, it gives the
// samples backwards and times their number.
pub simd fn Fourier.from_bins(self, edit rows: [ComplexRow]) {
  require rows.size == @rows()

  for r in 0..rows.size { rows[r] = @across(rows[r]).times(@twiddles[r]) }
  @transform_down(edit rows)
}

// Two sums are kept side by side, so that each addition needn't wait for the last.
inline fn Fourier.across(self, row: ComplexRow) -> ComplexRow {
  var sums = [ComplexRow {}; 2]
  for k in 0..lanes {
    sums[k % 2].add_product(@matrix[k], row.real[k], row.imaginary[k])
  }

  sums[0].plus(sums[1])
}

// Transforms each lane by itself, by decimation in frequency.
inline fn Fourier.transform_down(self, edit rows: [ComplexRow]) {
  require rows.size == @rows()

  var half = rows.size / 2
  while half > 0 {
    var start: Size = 0
    while start + 2 * half <= rows.size {
      for j in 0..half {
        (a, b) = (rows[start + j], rows[start + half + j])
        (real, imaginary) = @turns[half + j]
        var turned = ComplexRow {}
        turned.add_product(a.minus(b), real, imaginary)
        rows[start + j] = a.plus(b)
        rows[start + half + j] = turned
      }

      start += 2 * half
    }

    half /= 2
  }

  unused_bits = u64(rows.size).leading_zeros() + 1
  for r in 1..rows.size {
    mirrored = Int(u64(r).reverse_bits() >> unused_bits)
    if mirrored < r { rows.swap(r, mirrored) }
  }
}
