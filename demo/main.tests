test "a WAV file has its header, and clips what's over full scale" {
  file = wav([0.5, -2.0])
  expect file.size == 48 and file.starts_with("RIFF") and file[8..16] == "WAVEfmt ".bytes
  expect file.le32(4) == 40 and file.le32(24) == 48_000 and file.le32(40) == 4
  expect file.le16(44) == 0x4000 and file.le16(46) == 0x8000
}

test "an improvement is measured against the voice" {
  expect song.improvement([1.0], [11.0], [2.0]).is_near(20.0, 1e-9)
  expect song.improvement([1.0], [2.0], [-9.0]).is_near(-20.0, 1e-9)
}
