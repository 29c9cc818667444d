// Decides whether a routine keeps a hoop up, and if not, when the hoop falls.
//
// Beats are counted from 0 here, and from 1 on the screen. Every hoop is set spinning just before
// the first beat.
import ./hoop { Hoop, HoopId }

// The hoop to push on each beat. After its last beat, a routine starts again.
pub type Routine = List<HoopId> where it.size > 0

// The rule, in the spec's words: the hoop is pushed, and no gap from one of its pushes to the next
// exceeds its limit, including the gap where the routine repeats.
pub spec fn gaps_fit(routine: Routine, hoop: Hoop) -> Bool {
  routine.has(hoop.id) and every at in 0..routine.size {
    if routine[at] == hoop.id {
      any next in at + 1..=at + hoop.limit { routine[next.floor_mod(routine.size)] == hoop.id }
    }
  }
}

pub spec fn keeps_up(routine: Routine, hoops: [Hoop]) -> Bool {
  every hoop in hoops { gaps_fit(routine, hoop) }
}

// Whether any routine at all, of any length, keeps every one of these hoops up.
pub spec fn can_stay_up(hoops: [Hoop]) -> Bool {
  any routine: Routine { keeps_up(routine, hoops) }
}

// Whether the hoop gets a push in the `limit` beats that begin at `start`, in an endless show.
pub spec fn is_tended(routine: Routine, hoop: Hoop, start: Int) -> Bool {
  any beat in start..start + hoop.limit { routine[beat.floor_mod(routine.size)] == hoop.id }
}

pub fn pushed_on(routine: Routine, beat: Size) -> HoopId { routine[beat % routine.size] }

// Returns the beat on which the hoop falls, or none if it never does.
pub fn fall_beat(routine: Routine, hoop: Hoop) -> Size? {
  claim (result is none) == gaps_fit(routine, hoop)

  // A hoop that's said to stay up is never left too long, however often the routine repeats.
  claim if result is none {
    every start: Int {
      if start >= 0 { is_tended(routine, hoop, start) }
    }
  }

  // A hoop falls at the end of the first stretch in which it's left too long.
  claim if result is some(fell) {
    hoop.limit - 1 <= fell < routine.size + hoop.limit
      and not is_tended(routine, hoop, fell + 1 - hoop.limit)
      and every start in 0..fell + 1 - hoop.limit { is_tended(routine, hoop, start) }
  }

  var last_push = -1

  // Running on past the routine's end covers the gap where it repeats.
  for beat in 0..routine.size + hoop.limit {
    invariant -1 <= last_push < beat and beat - last_push <= hoop.limit
    invariant last_push == -1 or routine[last_push.floor_mod(routine.size)] == hoop.id
    invariant every idle in last_push + 1..beat { routine[idle.floor_mod(routine.size)] != hoop.id }
    invariant every start in 0..beat + 1 - hoop.limit { is_tended(routine, hoop, start) }

    if pushed_on(routine, beat) == hoop.id {
      last_push = beat
    } else if beat - last_push == hoop.limit {
      proof if_gaps_fit(routine, hoop, beat + 1 - hoop.limit)
      return beat
    }
  }

  proof if_one_pass_is_tended(routine, hoop)
  none
}

pub fn stays_up(routine: Routine, hoop: Hoop) -> Bool {
  claim result == gaps_fit(routine, hoop)

  fall_beat(routine, hoop) is none
}

// Stretches that begin at the same place in the routine are tended alike.
proof fn tending_repeats(routine: Routine, hoop: Hoop, start: Int, other: Int) {
  require start.floor_mod(routine.size) == other.floor_mod(routine.size)
  claim if is_tended(routine, hoop, start) { is_tended(routine, hoop, other) }

  prove every beat in start..start + hoop.limit {
    beat.floor_mod(routine.size) == (other + beat - start).floor_mod(routine.size)
  }
}

proof fn if_one_pass_is_tended(routine: Routine, hoop: Hoop) {
  require every start in 0..=routine.size { is_tended(routine, hoop, start) }
  claim gaps_fit(routine, hoop)
  claim every start: Int {
    if start >= 0 { is_tended(routine, hoop, start) }
  } by {
    tending_repeats(routine, hoop, start.floor_mod(routine.size), start)
  }
}

// From any one push, gaps that fit carry the hoop through every later stretch.
proof fn tended_after_push(routine: Routine, hoop: Hoop, push: Int, start: Int) {
  require gaps_fit(routine, hoop), 0 <= push < routine.size, routine[push] == hoop.id, push <= start
  decreases start - push
  claim is_tended(routine, hoop, start)

  if start > push {
    tended_after_push(routine, hoop, push, start - 1)
    at = (start - 1).floor_mod(routine.size)
    if routine[at] == hoop.id { tending_repeats(routine, hoop, at + 1, start) }
  }
}

pub proof fn if_gaps_fit(routine: Routine, hoop: Hoop, start: Int) {
  require start >= 0
  claim if gaps_fit(routine, hoop) { is_tended(routine, hoop, start) }

  if gaps_fit(routine, hoop) and routine.find(hoop.id) is some(push) {
    tended_after_push(routine, hoop, push, start + routine.size)
    tending_repeats(routine, hoop, start + routine.size, start)
  }
}

// A hoop stays up if it's pushed whenever one with the same limit was, and that one stayed up.
pub proof fn more_pushes_do_no_harm(routine: Routine, hoop: Hoop, copied: Routine, twin: Hoop) {
  require gaps_fit(routine, hoop), copied.size == routine.size, twin.limit == hoop.limit
  require every beat in 0..routine.size {
    if routine[beat] == hoop.id { copied[beat] == twin.id }
  }

  claim gaps_fit(copied, twin)

  prove every start in 0..=routine.size { is_tended(copied, twin, start) } by {
    if_gaps_fit(routine, hoop, start)
  }

  if_one_pass_is_tended(copied, twin)
}

// A routine can start on any of its beats.
pub proof fn starting_later(routine: Routine, hoop: Hoop, offset: Int, turned: Routine) {
  require gaps_fit(routine, hoop), 0 <= offset, turned.size == routine.size
  require every beat in 0..routine.size {
    turned[beat] == routine[(offset + beat).floor_mod(routine.size)]
  }

  claim gaps_fit(turned, hoop)

  prove every start in 0..=routine.size { is_tended(turned, hoop, start) } by {
    if_gaps_fit(routine, hoop, offset + start)
    prove every beat in offset + start..offset + start + hoop.limit {
      turned[(beat - offset).floor_mod(routine.size)] == routine[beat.floor_mod(routine.size)]
    }
  }

  if_one_pass_is_tended(turned, hoop)
}
