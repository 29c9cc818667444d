// Finds the shortest safe routine, since a person has to read it or type it.
part proofs/shorten

import ./counting { count_is_zero, counts_join, one_push_a_beat, push_count, pushes_needed }
import ./hoop { Hoop, are_distinct }
import ./search { safe_routine }
import ./spin { Routine, can_stay_up, gaps_fit, if_gaps_fit, keeps_up, starting_later, stays_up }

// A routine of a fixed length, filled in from its first beat. Its pushes are positions in `hoops`.
type Sheet { hoops: [Hoop], length: Size, pushes: List<Size> = [] }

// Whether the beats that are left could still be enough. On a full sheet, the answer is exact.
fn Sheet.has_room(self) -> Bool {
  proved require are_distinct(@hoops)
  claim result or is_hopeless(@hoops, @length, @pushes)

  var owed = 0
  for at, hoop in @hoops {
    invariant every routine: Routine {
      if leads_to(@hoops, @length, @pushes, routine) {
        owed <= owed_by(routine, @hoops[..at], @pushes.size)
      }
    }

    last = @pushes.find_last_where(push => push == at) else -1
    proof what_a_hoop_needs(@hoops, @length, @pushes, at, last)
    if @pushes.size - last > hoop.limit { return false }

    // The hoop has to last until its first push comes round again.
    owed += if @pushes.find(at) is some(first) {
      (@length + first - last).ceil_div(hoop.limit) - 1
    } else {
      @length.ceil_div(hoop.limit)
    }
  }

  proof beats_left(@hoops, @pushes.size)
  owed <= @length - @pushes.size
}

fn Sheet.fill(edit self) -> Bool {
  proved require are_distinct(@hoops) and @hoops.size > 0 and @pushes.size <= @length
  claim @hoops == old @hoops and @length == old @length
  claim if result {
    @pushes.size == @length
  } else {
    @pushes == old @pushes and is_hopeless(@hoops, @length, @pushes)
  }

  if not @has_room() { return false }
  if @pushes.size == @length { return true }

  for push in 0..@hoops.size {
    // No safe routine goes on with any push that was tried here.
    invariant every tried in 0..push { is_hopeless(@hoops, @length, @pushes + [tried]) }

    @pushes.push(push)
    if @fill() { return true }
    _ = @pushes.pop()
  }

  proof if_no_push_helps(@hoops, @length, @pushes)
  false
}

// No routine with fewer beats keeps these hoops up.
spec fn is_shortest(length: Int, hoops: [Hoop]) -> Bool {
  every routine: Routine {
    if keeps_up(routine, hoops) { routine.size >= length }
  }
}

// No shorter routine keeps up the hoops that this one does.
pub spec fn wastes_no_beats(hand: [Hoop], routine: Routine) -> Bool {
  is_shortest(routine.size, hand.filter(hoop => gaps_fit(routine, hoop)))
}

pub fn shortest_routine(hoops: [Hoop]) -> Routine? {
  proved require are_distinct(hoops)
  claim if result is some(routine) {
    keeps_up(routine, hoops) and every id in routine { hoops.any(hoop => hoop.id == id) }
  }

  claim (result is none) == (hoops.is_empty() or not can_stay_up(hoops))
  claim if result is some(routine) { is_shortest(routine.size, hoops) }

  // Trying each length would never end if there were no routine, so that's settled first.
  known = try safe_routine(hoops)
  prove every other: Routine {
    if keeps_up(other, hoops) { other.size >= hoops.size }
  } by {
    each_hoop_needs_a_beat(other, hoops)
  }

  for length in hoops.size..=known.size {
    // Every shorter length has been ruled out.
    invariant is_shortest(length, hoops)

    // A routine can start anywhere, so it may as well start with the first hoop.
    var sheet = Sheet { hoops, length, pushes: [0] }
    if not sheet.fill() {
      proof if_the_start_is_hopeless(hoops, length)
      continue
    }

    routine: Routine = sheet.pushes.map(push => hoops[push].id)
    if not hoops.all(hoop => stays_up(routine, hoop)) { panic("a shortened routine drops a hoop") }
    return routine
  }

  panic("the known routine's length has a routine")
}
