import ./hoop { Limit }

fn first_hoop(limit: Limit) -> Hoop { Hoop { id: 0, applause: 1, limit } }

test "a gap may equal the limit, but not exceed it" {
  expect stays_up([0, 1, 1], first_hoop(3))
  expect fall_beat([0, 1, 1, 1], first_hoop(3)) == 3
}

test "the gap where the routine repeats counts" {
  expect stays_up([1, 0, 0], first_hoop(2))
  expect fall_beat([1, 0, 0, 1], first_hoop(2)) == 4
}

test "a hoop that's never pushed falls, even if the routine is shorter than its limit" {
  expect fall_beat([1], first_hoop(9)) == 8
}

test "a hoop stays up exactly when its gaps, measured one by one, fit" (
  pushes: List<Bool>,
  limit: Limit,
) {
  routine = Routine.of(pushes.map(is_pushed => HoopId(if is_pushed { 0 } else { 1 }))) else return
  var beats = List<Int>()
  for beat, is_pushed in pushes + pushes {
    if is_pushed { beats.push(beat) }
  }

  var fits = not beats.is_empty()
  for at in 1..beats.size {
    if beats[at] - beats[at - 1] > limit { fits = false }
  }

  expect stays_up(routine, first_hoop(limit)) == fits
}
