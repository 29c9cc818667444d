// Searches for a routine that keeps every one of some hoops up.
part proofs/search

import ./counting { one_push_a_beat, push_count, pushes_needed }
import ./hoop { Hoop, are_distinct }
import ./spin { Routine, can_stay_up, gaps_fit, if_gaps_fit, is_tended, keeps_up, stays_up }

// Every limit divides this, so loads are exact.
const full_load = 2520

// A hoop needs at least 1/limit of all beats.
fn load(hoops: [Hoop]) -> Int { hoops.sum(hoop => full_load / hoop.limit) }

// Rounds up, so that a load is over 100 exactly when there aren't enough beats.
pub fn load_percent(hoops: [Hoop]) -> Int {
  claim if result > 100 and are_distinct(hoops) { not can_stay_up(hoops) }

  proof if_overloaded(hoops)
  (100 * load(hoops)).ceil_div(full_load)
}

// For each hoop, the beats since its last push.
type Waits = List<Int>

// A depth-first walk through the ways that a show can go. Its pushes are positions in `hoops`.
type Walk {
  hoops: [Hoop],
  trail: List<(Waits, Size)> = [],  // the waits before each beat so far, and the push on that beat
  dead_ends: Set<Waits> = Set(),
}

// Returns none if a hoop falls.
fn Walk.after_push(self, waits: Waits, push: Size) -> Waits? {
  for at, hoop in @hoops {
    if at != push and waits[at] + 1 >= hoop.limit { return none }
  }

  List.filled_by(waits.size, at => if at == push { 0 } else { waits[at] + 1 })
}

// If no hoop is worse off than on some earlier beat, the pushes since then can repeat forever.
fn Walk.closed_loop(self, waits: Waits) -> Routine? {
  start = try @trail.find_last_where(((earlier, _)) => every at in 0..waits.size {
    waits[at] <= earlier[at]
  })

  @trail[start..].map(((_, push)) => @hoops[push].id)
}

fn Walk.continue_from(edit self, waits: Waits) -> Routine? {
  proved require are_distinct(@hoops) and waits.size == @hoops.size > 0
  proved require every dead_end in @dead_ends { is_doomed(@hoops, dead_end) }
  claim @hoops == old @hoops
  claim every dead_end in @dead_ends { is_doomed(@hoops, dead_end) }
  claim if result is none { is_doomed(@hoops, waits) }

  if @dead_ends.has(waits) { return none }
  if @closed_loop(waits) is some(routine) { return routine }

  // Trying the longest wait first tends to give short, regular routines.
  pushes = List.filled_by(waits.size, at => at).sorted_by(at => (-waits[at], @hoops[at].limit))
  for tried, push in pushes {
    // Each push so far drops a hoop, or leads to a dead end.
    invariant every earlier in pushes[..tried] { leads_nowhere(@hoops, waits, earlier) }

    next = @after_push(waits, push) else continue
    prove next == advanced(waits, push)
    @trail.push((waits, push))
    if @continue_from(next) is some(routine) { return routine }
    _ = @trail.pop()
  }

  proof if_no_push_helps(@hoops, waits)
  @dead_ends.add(waits)
  none
}

// Returns none only if there are no hoops, or no routine of any length keeps them all up.
pub fn safe_routine(hoops: [Hoop]) -> Routine? {
  proved require are_distinct(hoops)
  claim if result is some(routine) { keeps_up(routine, hoops) }
  claim (result is none) == (hoops.is_empty() or not can_stay_up(hoops))

  if hoops.is_empty() { return none }
  if load(hoops) > full_load {
    proof if_overloaded(hoops)
    return none
  }

  var walk = Walk { hoops }
  fresh = List.filled(hoops.size, 0)
  routine = walk.continue_from(fresh) else {
    proof if_the_start_is_doomed(hoops, fresh)
    return none
  }

  // The walk only proposes. A routine is safe when the judge's own test says so.
  if not hoops.all(hoop => stays_up(routine, hoop)) { panic("the search's routine drops a hoop") }

  routine
}
