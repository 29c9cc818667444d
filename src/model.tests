// Slow, plain answers to compare the computer's with.
import ./hoop { Hoop, Limit }
import ./search { safe_routine }
import ./spin { stays_up }

// Follows every possible push on every beat, and says whether all such shows lose a hoop within 100
// beats. A state has a decimal digit for each hoop: the beats that it has left.
pub fn every_show_drops_one(limits: [Limit]) -> Bool {
  var fresh = 0
  for at, limit in limits { fresh += limit * 10.pow(at) }

  var states = Set.of([fresh])
  for _ in 0..100 {
    var survivors = Set<Int>()
    for state in states {
      for push in 0..limits.size {
        var next = 0, unit = 1, all_up = true
        for at, limit in limits {
          left = if at == push { limit } else { state / unit % 10 - 1 }
          if left == 0 { all_up = false }
          next += left * unit
          unit *= 10
        }

        if all_up { survivors.add(next) }
      }
    }

    states = survivors
  }

  states.is_empty()
}

// The search isn't trusted here: a yes needs a routine that works, and a no needs the model.
pub fn can_keep_up(hoops: [Hoop]) -> Bool {
  if hoops.is_empty() { return true }
  if safe_routine(hoops) is some(routine) and hoops.all(hoop => stays_up(routine, hoop)) {
    return true
  }

  if not every_show_drops_one(hoops.map(hoop => hoop.limit)) {
    panic("the search missed a routine")
  }

  false
}

// Tries every choice of hoops to keep up.
pub fn highest_score(hand: [Hoop]) -> Int {
  total = hand.sum(hoop => hoop.applause)
  var best = -total
  for choice in reverse 1..1 << hand.size {
    var kept = List<Hoop>()
    for at, hoop in hand {
      if (choice >> at) % 2 == 1 { kept.push(hoop) }
    }

    score = 2 * kept.sum(hoop => hoop.applause) - total
    if score > best and can_keep_up(kept) { best = score }
  }

  best
}
