// What's made of a ratio of 100, after frames with a track of 1.
fn judged(trebles: [F64], leak: F64) -> F64 {
  var background = Background.new()
  for treble in trebles {
    background.add(Frame { track: 1.0, error: 0.01, treble, leak })
  }

  background.without_noise(100.0)
}

test "a steady error that's under the leak is mostly left out" {
  expect judged([1.0; frames], leak: 0.1).is_near(2000.0, 0.01)
}

test "an error that wavers is all counted" {
  var trebles = [1.0; frames]
  trebles[each(0..frames)] = each(0.5, 2.0)
  expect judged(trebles, leak: 0.1) == 100.0
}

test "a steady error is all counted if it's about as loud as the leak, or already far under it" {
  expect judged([1.0; frames], leak: each(0.0, 0.015, 8.0)) == 100.0
}
