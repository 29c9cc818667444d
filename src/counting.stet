// Lemmas on how many beats a hoop needs. The searches use them to rule routines out.
import ./hoop { Hoop, are_distinct }
import ./spin { Routine, gaps_fit, if_gaps_fit }

// How many of the beats in `from..to` push this hoop, in an endless show.
pub spec fn push_count(routine: Routine, hoop: Hoop, from: Int, to: Int) -> Int {
  decreases to - from
  claim result >= 0

  if to <= from { return 0 }
  push_count(routine, hoop, from, to - 1)
    + if routine[(to - 1).floor_mod(routine.size)] == hoop.id { 1 } else { 0 }
}

pub proof fn counts_join(routine: Routine, hoop: Hoop, from: Int, middle: Int, to: Int) {
  require from <= middle <= to
  claim push_count(routine, hoop, from, to)
    == push_count(routine, hoop, from, middle) + push_count(routine, hoop, middle, to)
}

pub proof fn count_is_zero(routine: Routine, hoop: Hoop, from: Int, to: Int) {
  claim (push_count(routine, hoop, from, to) == 0)
    == every beat in from..to { routine[beat.floor_mod(routine.size)] != hoop.id }
}

pub proof fn pushes_needed(routine: Routine, hoop: Hoop, from: Int, to: Int) {
  require gaps_fit(routine, hoop), 0 <= from <= to
  decreases to - from
  claim push_count(routine, hoop, from, to) >= (to - from) / hoop.limit

  if to - from >= hoop.limit {
    pushes_needed(routine, hoop, from, to - hoop.limit)
    if_gaps_fit(routine, hoop, to - hoop.limit)
    count_is_zero(routine, hoop, to - hoop.limit, to)
    counts_join(routine, hoop, from, to - hoop.limit, to)
  }
}

proof fn one_hoop_has_the_id(hoops: [Hoop], id: Int) {
  require are_distinct(hoops)
  claim hoops.sum(hoop => if id == hoop.id { 1 } else { 0 })
    == if hoops.any(hoop => hoop.id == id) { 1 } else { 0 }

  if hoops.size > 0 { one_hoop_has_the_id(hoops[..hoops.size - 1], id) }
}

pub proof fn one_push_a_beat(routine: Routine, hoops: [Hoop], from: Int, to: Int) {
  require are_distinct(hoops), from <= to
  decreases to - from
  claim hoops.sum(hoop => push_count(routine, hoop, from, to)) <= to - from

  if from < to {
    one_push_a_beat(routine, hoops, from, to - 1)
    id = routine[(to - 1).floor_mod(routine.size)]
    one_hoop_has_the_id(hoops, id)
  }
}
