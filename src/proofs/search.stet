// Why the search misses no routine. A safe routine would lead the walk past every dead end, and it
// can't ask for more beats than there are.
part of search

// Whether each hoop's next push comes in time, if the routine takes over at beat `start`.
spec fn rescues(routine: Routine, start: Int, hoops: [Hoop], waits: [Int]) -> Bool {
  waits.size == hoops.size and every at in 0..hoops.size {
    any beat in start..start + hoops[at].limit - waits[at] {
      routine[beat.floor_mod(routine.size)] == hoops[at].id
    }
  }
}

// No safe routine's show ever passes through these waits.
spec fn is_doomed(hoops: [Hoop], waits: [Int]) -> Bool {
  opaque
  every routine: Routine {
    every start in 0..routine.size {
      not (keeps_up(routine, hoops) and rescues(routine, start, hoops, waits))
    }
  }
}

spec fn drops_one(hoops: [Hoop], waits: [Int], push: Int) -> Bool {
  waits.size == hoops.size
    and any at in 0..hoops.size { at != push and waits[at] + 1 >= hoops[at].limit }
}

spec fn advanced(waits: [Int], push: Int) -> [Int] {
  range_list(0, waits.size).map(at => if at == push { 0 } else { waits[at] + 1 })
}

spec fn leads_nowhere(hoops: [Hoop], waits: [Int], push: Int) -> Bool {
  drops_one(hoops, waits, push) or is_doomed(hoops, advanced(waits, push))
}

proof fn follow_one_beat(routine: Routine, start: Int, hoops: [Hoop], waits: [Int], push: Int) {
  require keeps_up(routine, hoops), rescues(routine, start, hoops, waits), 0 <= start < routine.size
  require every at in 0..hoops.size {
    if at != push { routine[start] != hoops[at].id }
  }

  claim not leads_nowhere(hoops, waits, push)

  next = (start + 1).floor_mod(routine.size)
  prove not drops_one(hoops, waits, push)
  after = advanced(waits, push)
  prove every at in 0..hoops.size {
    any beat in next..next + hoops[at].limit - after[at] {
      routine[beat.floor_mod(routine.size)] == hoops[at].id
    }
  } by {
    if_gaps_fit(routine, hoops[at], next)
    prove every beat in start + 1..start + hoops[at].limit - waits[at] {
      beat.floor_mod(routine.size) == (next + beat - start - 1).floor_mod(routine.size)
    }
  }

  prove rescues(routine, next, hoops, after)
}

proof fn if_no_push_helps(hoops: [Hoop], waits: [Int]) {
  require are_distinct(hoops), hoops.size > 0
  require every push in 0..hoops.size { leads_nowhere(hoops, waits, push) }
  claim is_doomed(hoops, waits)

  prove every routine: Routine {
    every start in 0..routine.size {
      not (keeps_up(routine, hoops) and rescues(routine, start, hoops, waits))
    }
  } by {
    if keeps_up(routine, hoops) and rescues(routine, start, hoops, waits) {
      push = hoops.find_where(hoop => hoop.id == routine[start]) else 0
      follow_one_beat(routine, start, hoops, waits, push)
    }
  }
}

proof fn if_the_start_is_doomed(hoops: [Hoop], waits: [Int]) {
  require waits.size == hoops.size, every wait in waits { wait == 0 }, is_doomed(hoops, waits)
  claim not can_stay_up(hoops)

  prove every routine: Routine {
    if keeps_up(routine, hoops) { rescues(routine, 0, hoops, waits) }
  } by {
    prove every at in 0..hoops.size { is_tended(routine, hoops[at], 0) } by {
      if_gaps_fit(routine, hoops[at], 0)
    }
  }
}

proof fn if_overloaded(hoops: [Hoop]) {
  claim if are_distinct(hoops) and hoops.sum(hoop => full_load / hoop.limit) > full_load {
    not can_stay_up(hoops)
  }

  prove every routine: Routine {
    if are_distinct(hoops) and keeps_up(routine, hoops) {
      hoops.sum(hoop => full_load / hoop.limit) <= full_load
    }
  } by {
    prove every hoop in hoops {
      push_count(routine, hoop, 0, full_load) >= full_load / hoop.limit
    } by {
      pushes_needed(routine, hoop, 0, full_load)
    }

    one_push_a_beat(routine, hoops, 0, full_load)
  }
}
