import ./fixtures { all_limit_lists, hoops_with }
import ./hoop { HoopId, Limit }

// Tries every routine of this length.
fn some_routine_is_safe(hoops: [Hoop], length: Int) -> Bool {
  for number in 0..hoops.size.pow(length) {
    routine: Routine =
      List.filled_by(length, at => HoopId(number / hoops.size.pow(at) % hoops.size))
    if hoops.all(hoop => stays_up(routine, hoop)) { return true }
  }

  false
}

test "no shorter routine is safe, for any hand of up to four hoops" {
  for limits in all_limit_lists(4) {
    hoops = hoops_with(limits)
    routine = shortest_routine(hoops) else continue
    for length in 1..routine.size { expect not some_routine_is_safe(hoops, length) }
  }
}

test "every hand that has a routine has one of at most 42 beats, in either order" {
  for limits in all_limit_lists(6) {
    tight_first = shortest_routine(hoops_with(limits))
    loose_first = shortest_routine(hoops_with(limits.reversed()))
    expect (tight_first is none) == (safe_routine(hoops_with(limits)) is none)
    expect tight_first?.size == loose_first?.size
    if tight_first is some(routine) { expect routine.size <= 42 }
  }
}
