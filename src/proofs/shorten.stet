// Why no shorter routine is safe. Any safe routine can be turned to start with the first hoop, and
// a sheet that follows it always has room.
part of shorten

// The routine is safe, and the sheet so far has each push that it gives these hoops.
spec fn leads_to(hoops: [Hoop], length: Int, pushes: [Size], routine: Routine) -> Bool {
  keeps_up(routine, hoops)
    and pushes.size <= routine.size
    and routine.size == length
    and every beat, push in pushes {
      every at, hoop in hoops {
        if routine[beat] == hoop.id { push == at }
      }
    }
}

// No safe routine of this length begins with these pushes.
spec fn is_hopeless(hoops: [Hoop], length: Int, pushes: [Size]) -> Bool {
  every routine: Routine { not leads_to(hoops, length, pushes, routine) }
}

// The hoop has no push before `first`, and none after `last` until `filled`.
proof fn pushes_owed(routine: Routine, hoop: Hoop, first: Int, last: Int, filled: Int) {
  require gaps_fit(routine, hoop), 0 <= first <= last < filled <= routine.size
  require every beat in 0..first { routine[beat] != hoop.id }
  require every beat in last + 1..filled { routine[beat] != hoop.id }
  claim push_count(routine, hoop, filled, routine.size)
    >= (routine.size + first - last).ceil_div(hoop.limit) - 1

  pushes_needed(routine, hoop, last + 1, routine.size + first)
  counts_join(routine, hoop, last + 1, filled, routine.size + first)
}

proof fn pushes_owed_if_unpushed(routine: Routine, hoop: Hoop, filled: Int) {
  require gaps_fit(routine, hoop), 0 <= filled <= routine.size
  require every beat in 0..filled { routine[beat] != hoop.id }
  claim push_count(routine, hoop, filled, routine.size) >= routine.size.ceil_div(hoop.limit)

  if routine.find(hoop.id) is some(first) {
    pushes_owed(routine, hoop, first, first, first + 1)
    counts_join(routine, hoop, filled, first + 1, routine.size)
  }
}

proof fn each_hoop_needs_a_beat(routine: Routine, hoops: [Hoop]) {
  require are_distinct(hoops), keeps_up(routine, hoops)
  claim routine.size >= hoops.size

  prove every hoop in hoops { push_count(routine, hoop, 0, routine.size) >= 1 } by {
    pushes_owed_if_unpushed(routine, hoop, 0)
  }

  one_push_a_beat(routine, hoops, 0, routine.size)
}

proof fn if_no_push_helps(hoops: [Hoop], length: Int, pushes: [Size]) {
  require are_distinct(hoops), hoops.size > 0, pushes.size < length
  require every push in 0..hoops.size { is_hopeless(hoops, length, pushes + [push]) }
  claim is_hopeless(hoops, length, pushes)
}

proof fn if_the_start_is_hopeless(hoops: [Hoop], length: Int) {
  require are_distinct(hoops), hoops.size > 0, is_hopeless(hoops, length, [0])
  claim every routine: Routine {
    if keeps_up(routine, hoops) { routine.size != length }
  } by {
    if routine.find(hoops[0].id) is some(start) {
      turned =
        range_list(0, routine.size).map(beat => routine[(start + beat).floor_mod(routine.size)])
      prove every hoop in hoops { gaps_fit(turned, hoop) } by {
        starting_later(routine, hoop, start, turned)
      }

      prove leads_to(hoops, routine.size, [0], turned)
    }
  }
}

spec fn owed_by(routine: Routine, hoops: [Hoop], filled: Int) -> Int {
  hoops.sum(hoop => push_count(routine, hoop, filled, routine.size))
}

proof fn beats_left(hoops: [Hoop], filled: Int) {
  require are_distinct(hoops)
  claim every routine: Routine {
    if filled <= routine.size { owed_by(routine, hoops, filled) <= routine.size - filled }
  } by {
    one_push_a_beat(routine, hoops, filled, routine.size)
  }
}

// `last` is the hoop's latest push on the sheet, or -1.
proof fn what_a_hoop_needs(hoops: [Hoop], length: Int, pushes: [Size], at: Size, last: Int) {
  require at < hoops.size, -1 <= last < pushes.size, last == -1 or pushes[last] == at
  require every beat in last + 1..pushes.size { pushes[beat] != at }

  spec hoop = hoops[at]
  claim every routine: Routine {
    if leads_to(hoops, length, pushes, routine) {
      pushes.size - last <= hoop.limit
        and owed_by(routine, hoops[..at + 1], pushes.size)
          >= owed_by(routine, hoops[..at], pushes.size)
            + if pushes.find(at) is some(first) {
              (length + first - last).ceil_div(hoop.limit) - 1
            } else {
              length.ceil_div(hoop.limit)
            }
    }
  } by {
    if_gaps_fit(routine, hoop, last + 1)
    if pushes.find(at) is some(first) {
      pushes_owed(routine, hoop, first, last, pushes.size)
    } else {
      pushes_owed_if_unpushed(routine, hoop, pushes.size)
    }
  }
}
