// Slow, plain answers to compare the computer's with.
import ./draft { Draft }
import ./hoop { Hoop, Limit, hoop_count }
import ./outlook { Outlook }
import ./search { safe_routine }
import ./spin { stays_up }

// Follows every possible push on every beat, and says whether all such shows lose a hoop within 100
// beats. A state has a decimal digit for each hoop: the beats that it has left.
pub fn every_show_drops_one(limits: [Limit]) -> Bool {
  var fresh = 0
  for at, limit in limits { fresh += limit * 10.pow(at) }

  var states = Set.of([fresh])
  for _ in 0..100 {
    var survivors = Set<Int>()
    for state in states {
      for push in 0..limits.size {
        var next = 0, unit = 1, all_up = true
        for at, limit in limits {
          left = if at == push { limit } else { state / unit % 10 - 1 }
          if left == 0 { all_up = false }
          next += left * unit
          unit *= 10
        }

        if all_up { survivors.add(next) }
      }
    }

    states = survivors
  }

  states.is_empty()
}

// The search isn't trusted here: a yes needs a routine that works, and a no needs the model.
pub fn can_keep_up(hoops: [Hoop]) -> Bool {
  if hoops.is_empty() { return true }
  if safe_routine(hoops) is some(routine) and hoops.all(hoop => stays_up(routine, hoop)) {
    return true
  }

  if not every_show_drops_one(hoops.map(hoop => hoop.limit)) {
    panic("the search missed a routine")
  }

  false
}

// Tries every choice of hoops to keep up.
pub fn highest_score(hand: [Hoop]) -> Int {
  total = hand.sum(hoop => hoop.applause)
  var best = -total
  for choice in reverse 1..1 << hand.size {
    var kept = List<Hoop>()
    for at, hoop in hand {
      if (choice >> at) % 2 == 1 { kept.push(hoop) }
    }

    score = 2 * kept.sum(hoop => hoop.applause) - total
    if score > best and can_keep_up(kept) { best = score }
  }

  best
}

// Works out a whole draft with no pruning. A position has a base-3 digit for each hoop: 0 if it's
// on the rack, 1 if the opener holds it and 2 if the other performer does.
pub type DraftModel { outlook: read Outlook, leads: List<Int?> }

pub fn DraftModel.new(outlook: Outlook) -> DraftModel {
  DraftModel { outlook, leads: List.filled(3.pow(hoop_count), none) }
}

// The opener's final lead, if both performers draft perfectly from here.
pub fn DraftModel.lead(edit self, draft: Draft) -> Int {
  var position = 0
  for hoop in draft.hand(draft.opener) { position += digit_values[hoop.id] }
  for hoop in draft.hand(draft.opener.other()) { position += 2 * digit_values[hoop.id] }
  @solve(position, draft.turns_taken)
}

const digit_values: List<Int> = List.filled_by(hoop_count, id => 3.pow(id))

fn DraftModel.solve(edit self, position: Int, turn: Int) -> Int {
  var rack = List<Int>(), openers = 0, others = 0
  for id, value in digit_values {
    match position / value % 3 {
      0 => rack.push(value)
      1 => openers += 1 << id
      else => others += 1 << id
    }
  }

  if turn == 6 {
    return @outlook.best_score(openers) - @outlook.best_score(others)
  }

  is_openers_turn = turn + 1 is 1 | 4 | 5
  var best = if is_openers_turn { Int.min_value() } else { Int.max_value() }
  for at, dear in rack {
    for cheap in rack[at + 1..] {
      next = position + if is_openers_turn { dear + 2 * cheap } else { 2 * dear + cheap }
      lead = @leads[next] else @solve(next, turn + 1)
      @leads[next] = lead
      best = if is_openers_turn { max(best, lead) } else { min(best, lead) }
    }
  }

  best
}
