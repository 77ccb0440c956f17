test "it takes 2 dB to move the delay with drums, and 6 dB if the music leaves that in doubt" {
  expect margin_to_move(each(F32(13), F32(100)), :wide) == 1.25
  expect margin_to_move(each(F32(13), F32(100)), :narrow) == 1.5
  expect margin_to_move(each(F32(0), F32(8)), each(Band.all)) == 2.0
}
