import random

fn any_rows(count: RowCount) -> List<ComplexRow> {
  var rng = random.new(1), rows = List.filled(count, ComplexRow {})
  for edit row in rows {
    for k in 0..lanes {
      (row.real[k], row.imaginary[k]) = (F32(rng.normal()), F32(rng.normal()))
    }
  }

  rows
}

fn ComplexRow.has_near(self, lane: Int, real: F64, imaginary: F64) -> Bool {
  (F64(@real[lane]) - real).abs() + (F64(@imaginary[lane]) - imaginary).abs() < 1e-3
}

test "each bin is the textbook's sum" {
  count = each(64, 256)
  samples = any_rows(count)
  var bins = copy samples
  Fourier.new(count).to_bins(edit bins)
  for bin in 0..count * lanes by 37 {
    var real = 0.0, imaginary = 0.0
    for i in 0..count * lanes {
      (a, b) =
        (F64(samples[i / lanes].real[i % lanes]), F64(samples[i / lanes].imaginary[i % lanes]))
      angle = -tau * F64(bin * i) / F64(count * lanes)
      real += a * angle.cos() - b * angle.sin()
      imaginary += a * angle.sin() + b * angle.cos()
    }

    expect bins[bin % count].has_near(bin / count, real, imaginary)
  }
}

test "going to the bins and back reverses the samples, and scales them" {
  count = each(64, 128)
  (samples, fourier, size) = (any_rows(count), Fourier.new(count), count * lanes)
  var rows = copy samples
  fourier.to_bins(edit rows)
  fourier.from_bins(edit rows)
  for i in 0..size {
    (row, lane) = (rows[(size - i) % size / lanes], (size - i) % lanes)
    real = F64(row.real[lane]) / F64(size)
    expect samples[i / lanes].has_near(i % lanes, real, F64(row.imaginary[lane]) / F64(size))
  }
}
