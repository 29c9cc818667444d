import ./fixtures { all_limit_lists, hoops_with }
import ./hoop { Limit }
import ./model { every_show_drops_one }

test "finds a routine where taking turns would fail" {
  expect safe_routine(hoops_with([2, 4, 4])) == [0, 2, 0, 1]
}

test "limits of 2 and 3 leave no room for a third hoop, though the load is under 100%" {
  hoops = hoops_with([2, 3, 9])
  expect load_percent(hoops) == 95
  expect safe_routine(hoops) is none
}

test "no hoops have no routine" { expect safe_routine([]) is none }

test "for every hand of up to six hoops, there's a safe routine or no show survives" {
  lists = all_limit_lists(6)
  expect lists.size == 3003
  for limits in lists[1..] {
    hoops = hoops_with(limits)
    if safe_routine(hoops) is some(routine) {
      expect hoops.all(hoop => stays_up(routine, hoop))
    } else {
      expect every_show_drops_one(limits)
    }
  }
}

test "the order of the hoops doesn't decide whether there's a routine" (drawn: [Limit; 6]) {
  expect (safe_routine(hoops_with(drawn)) is none)
    == (safe_routine(hoops_with(drawn.sorted())) is none)
}
