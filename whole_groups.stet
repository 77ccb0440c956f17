// The fast way through a block, which cleans eight samples at a time. Each function here is proved
// to give what `clean_sample` would, to the last bit.

part of cleaner

// Cleans as many whole groups as the block, the frame and the gate allow, and returns the number of
// samples.
simd fn clean_groups(
  edit filter: GroupFilter,
  edit offset: Offset,
  edit pace: Pace,
  edit gate: Gate,
  edit limiter: Limiter,
  edit microphone: [F32],
  track: [F32],
) -> Size {
  require microphone.size == track.size, pace.rows() == filter.rows(), filter.is_between_groups()

  spec start = joined(old filter, old offset, old pace, old gate, old limiter)
  spec block = Block { start, heard: old microphone, played: track }
  claim block.got_to(result, joined(filter, offset, pace, gate, limiter), microphone)

  var at: Size = 0
  end = min(track.size, pace.frame_left)
  while at + group <= end {
    invariant block.got_to(at, joined(filter, offset, pace.counted(at), gate, limiter), microphone)

    next = at + group
    proof resumes(
      block,
      at,
      next,
      joined(filter, offset, pace.counted(at), gate, limiter),
      microphone,
    )
    spec gate_before = gate
    if not gate.admits_group(microphone[at..next], track[at..next]) { break }
    clean_group(
      edit filter,
      edit offset,
      edit pace,
      edit limiter,
      edit microphone[at..next],
      track[at..next],
      proof_only(gate_before),
      proof_only(at),
    )
    at = next
  }

  pace.count(at)
  at
}

// Cleans a group that `gate` has gone on to admit. It leaves the caller to count it for the pace,
// along with the `done` samples before it.
inline fn clean_group(
  edit filter: GroupFilter,
  edit offset: Offset,
  edit pace: Pace,
  edit limiter: Limiter,
  edit microphone: [F32],
  track: [F32],
  gate: ProofOnly<Gate>,
  done: ProofOnly<Size>,
) {
  require microphone.size == group, track.size == group
  require pace.rows() == filter.rows(), filter.is_between_groups()
  proved require gate.admits_all(microphone, track), done + group <= pace.frame_left

  spec heard = old microphone
  spec block = Block {
    start: joined(old filter, old offset, (old pace).counted(done), gate, old limiter),
    heard,
    played: track,
  }

  claim is_ready(filter, pace, old pace)
  claim block.got_to(
    group,
    joined(filter, offset, pace.counted(done + group), gate.after(heard, track, group), limiter),
    microphone,
  )

  // Each half has its own loop, which is compiled with just that half's pass over the weights. A
  // `for` would be unrolled, which makes four times the code, and is slower without AVX-512.
  var running = filter.begin_group(), sums = no_sums, at: Size = filter.place
  while at < group / 2 {
    spec midway = filter.part_way(running, sums, at)
    spec so_far =
      joined(midway, offset, pace.counted(done + at), gate.after(heard, track, at), limiter)

    invariant block.got_to(at, so_far, microphone)

    microphone[at] = clean_in_group(
      edit filter,
      edit running,
      edit sums,
      edit offset,
      edit pace,
      edit limiter,
      at,
      microphone[at],
      track[at],
    )
    at += 1
  }

  while at < group {
    spec midway = filter.part_way(running, sums, at)
    spec so_far =
      joined(midway, offset, pace.counted(done + at), gate.after(heard, track, at), limiter)

    invariant block.got_to(at, so_far, microphone)

    microphone[at] = clean_in_group(
      edit filter,
      edit running,
      edit sums,
      edit offset,
      edit pace,
      edit limiter,
      at,
      microphone[at],
      track[at],
    )
    at += 1
  }

  filter.end_group(running, sums)
}

inline fn clean_in_group(
  edit filter: GroupFilter,
  edit running: Running,
  edit sums: Sums,
  edit offset: Offset,
  edit pace: Pace,
  edit limiter: Limiter,
  place: Place,
  heard: F32,
  played: F32,
) -> F32 {
  require pace.rows() == filter.rows()
  proved require filter.is_between_groups(), place > 0 or identical(sums, no_sums)

  spec before = (old filter).part_way(old running, old sums, place)
  claim is_ready(filter, pace, old pace)
  claim every done in 0..pace.frame_left {
    identical(
      admitted(before, old offset, (old pace).counted(done), old limiter, heard, played),
      (filter.part_way(running, sums, place + 1), offset, pace.counted(done + 1), limiter, result),
    )
  }

  predicted = running.prediction()
  error = heard - predicted
  level = offset.level(heard)
  output = limiter.output(heard, error, level)
  sample = Sample { predicted, error: error - level, output: output - level }
  gain = pace.uncounted_gain(sample, running.energy(), filter.window_at(place))
  filter.step(edit running, edit sums, place, gain, played)
  offset.add(output)
  output
}

// Whether another group can begin, with the pace's count still as it was at the start.
spec fn is_ready(filter: GroupFilter, pace: Pace, start: Pace) -> Bool {
  filter.is_between_groups()
    and pace.rows() == filter.rows()
    and pace.frame_left == start.frame_left
}

spec fn joined(
  filter: GroupFilter,
  offset: Offset,
  pace: Pace,
  gate: Gate,
  limiter: Limiter,
) -> Cleaner {
  require pace.rows() == filter.rows()

  Cleaner { filter: :by_groups(filter), offset, pace, gate, limiter }
}

// What `clean_sample` does with a sample that the gate admits, if the filter goes by groups.
spec fn admitted(
  filter: GroupFilter,
  offset: Offset,
  pace: Pace,
  limiter: Limiter,
  heard: F32,
  played: F32,
) -> (GroupFilter, Offset, Pace, Limiter, F32) {
  require pace.rows() == filter.rows()

  claim result.0.rows() == result.2.rows()

  predicted = filter.prediction()
  error = heard - predicted
  level = offset.level(heard)
  (next_limiter, cleaned) = limiter.stepped(heard, error, level)
  sample = Sample { predicted, error: error - level, output: cleaned - level }
  (next_pace, gain) = pace.stepped(sample, filter.energy(), filter.window())
  (filter.advanced(gain, played), offset.added(cleaned), next_pace, next_limiter, cleaned)
}
