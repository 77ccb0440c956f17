test "a group is counted just as its samples would be" {
  start = Gate { reach: 64, audible_for: each(0, 7, 8, 9, 63), zeros_heard: each(0, 23, 24, 32) }
  (heard_for, played_for) = (each(0, 1, 7, 8), each(0, 1, 7, 8))
  heard = List.filled_by(group, i => F32(Int(i < heard_for)))
  played = List.filled_by(group, i => F32(Int(i < played_for)))

  var grouped = copy start, single = copy start
  if grouped.admits_group(heard, played) {
    for i in 0..group { expect single.admits(heard[i], played[i]) }
  } else {
    expect start.audible_for < 8 or start.zeros_heard > 23
  }

  expect grouped == single
}
