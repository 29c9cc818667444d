// Searches for a routine that keeps every one of some hoops up.
import ./hoop { Hoop }
import ./spin { Routine, gaps_fit, stays_up }

// Every limit divides this, so loads are exact.
const full_load = 2520

// A hoop needs at least 1/limit of all beats.
fn load(hoops: [Hoop]) -> Int { hoops.sum(hoop => full_load / hoop.limit) }

// Rounds up, so that a load is over 100 exactly when there aren't enough beats.
pub fn load_percent(hoops: [Hoop]) -> Int { (100 * load(hoops)).ceil_div(full_load) }

// For each hoop, the beats since its last push.
type Waits = List<Int>

// A depth-first walk through the ways that a show can go. Its pushes are positions in `hoops`.
type Walk {
  hoops: [Hoop],
  trail: List<(Waits, Size)> = [],  // the waits before each beat so far, and the push on that beat
  dead_ends: Set<Waits> = Set(),
}

// Returns none if a hoop falls.
fn Walk.after_push(self, waits: Waits, push: Size) -> Waits? {
  for at, hoop in @hoops {
    if at != push and waits[at] + 1 >= hoop.limit { return none }
  }

  List.filled_by(waits.size, at => if at == push { 0 } else { waits[at] + 1 })
}

// If no hoop is worse off than on some earlier beat, the pushes since then can repeat forever.
fn Walk.closed_loop(self, waits: Waits) -> Routine? {
  start = try @trail.find_last_where(((earlier, _)) => every at in 0..waits.size {
    waits[at] <= earlier[at]
  })

  @trail[start..].map(((_, push)) => @hoops[push].id)
}

fn Walk.continue_from(edit self, waits: Waits) -> Routine? {
  if @dead_ends.has(waits) { return none }
  if @closed_loop(waits) is some(routine) { return routine }

  // Trying the longest wait first tends to give short, regular routines.
  pushes = List.filled_by(waits.size, at => at).sorted_by(at => (-waits[at], @hoops[at].limit))
  for push in pushes {
    next = @after_push(waits, push) else continue
    @trail.push((waits, push))
    if @continue_from(next) is some(routine) { return routine }
    _ = @trail.pop()
  }

  @dead_ends.add(waits)
  none
}

// Returns none only if there are no hoops, or no routine of any length keeps them all up.
pub fn safe_routine(hoops: [Hoop]) -> Routine? {
  claim if result is some(routine) {
    every hoop in hoops { gaps_fit(routine, hoop) }
  }

  if load(hoops) > full_load { return none }

  var walk = Walk { hoops }
  routine = try walk.continue_from(List.filled(hoops.size, 0))

  // The walk only proposes. A routine is safe when the judge's own test says so.
  if not hoops.all(hoop => stays_up(routine, hoop)) { panic("the search's routine drops a hoop") }

  routine
}
