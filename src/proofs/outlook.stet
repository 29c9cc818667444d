// Why each prospect is the best that its hand can do. If no routine keeps a hand up, then every
// routine drops some hoop, and so earns no more than the best act that gives that hoop up.
part of outlook

// Each saved answer is right for any hoops that have those limits.
spec fn is_sound(searched: Searched) -> Bool {
  every limits, answer in searched { is_answer(limits, answer) }
}

spec fn is_answer(limits: [Limit], answer: Bool) -> Bool {
  every hoops: List<Hoop> {
    if are_distinct(hoops) and hoops.map(hoop => hoop.limit) == limits {
      can_stay_up(hoops) == answer
    }
  }
}

proof fn order_is_ignored(hoops: [Hoop], reordered: [Hoop]) {
  require are_distinct(hoops), is_permutation(hoops, reordered)
  claim are_distinct(reordered)
  claim can_stay_up(hoops) == can_stay_up(reordered)
}

// A routine for some hoops becomes one for others with the same limits, by renaming its pushes.
proof fn renaming(hoops: [Hoop], others: [Hoop]) {
  require are_distinct(hoops), hoops.size == others.size
  require every at in 0..hoops.size { hoops[at].limit == others[at].limit }
  claim if can_stay_up(hoops) { can_stay_up(others) }

  prove every routine: Routine {
    if keeps_up(routine, hoops) { can_stay_up(others) }
  } by {
    renamed = routine.map(id => if hoops.find_where(hoop => hoop.id == id) is some(at) {
      others[at].id
    } else {
      id
    })

    prove every at in 0..hoops.size { gaps_fit(renamed, others[at]) } by {
      more_pushes_do_no_harm(routine, hoops[at], renamed, others[at])
    }
  }
}

proof fn only_limits_matter(hoops: [Hoop]) {
  require are_distinct(hoops)
  claim is_answer(hoops.map(hoop => hoop.limit), can_stay_up(hoops))

  prove every others: List<Hoop> {
    if are_distinct(others) and others.map(hoop => hoop.limit) == hoops.map(hoop => hoop.limit) {
      can_stay_up(others) == can_stay_up(hoops)
    }
  } by {
    renaming(hoops, others)
    renaming(others, hoops)
  }
}

proof fn some_bit_is_set(hoops: Deal, set: HoopSet) {
  claim members(hoops, set).is_empty() == (set == 0)

  prove (set == 0) == every id in 0..hoop_count { not is_in(set, id) } by bits
}

proof fn empty_hand_is_right(hoops: Deal) {
  claim is_right(hoops, 0, Prospect { kept: 0, score: 0 })

  prove keeps_up([0], members(hoops, 0))
}

// The sacrifice can be performed, and no routine that drops the hoop earns more.
spec fn gives_up(hoops: Deal, hand: HoopSet, hoop: Hoop, sacrifice: Prospect) -> Bool {
  opaque
  (sacrifice.kept & hand) == sacrifice.kept
    and sacrifice.kept != hand
    and can_stay_up(members(hoops, sacrifice.kept))
    and sacrifice.score == 2 * applause_in(hoops, sacrifice.kept) - applause_in(hoops, hand)
    and every routine: Routine {
      gaps_fit(routine, hoop) or earnings(members(hoops, hand), routine) <= sacrifice.score
    }
}

proof fn removing(hoops: Deal, hand: HoopSet, hoop: Hoop, rest: HoopSet, worth: fn(Hoop) -> Int) {
  require members(hoops, hand).has(hoop), rest == hand - only(hoop.id)
  claim members(hoops, hand).sum(worth) == members(hoops, rest).sum(worth) + worth(hoop)

  clearing_a_bit(hand, hoop.id)
  filter_sum(hoops, each => is_in(hand, each.id), worth)
  filter_sum(hoops, each => is_in(rest, each.id), worth)
  sum_differs_at(
    hoops,
    hoop.id,
    each => if is_in(hand, each.id) { worth(each) } else { 0 },
    each => if is_in(rest, each.id) { worth(each) } else { 0 },
  )
}

proof fn clearing_a_bit(set: HoopSet, id: HoopId) {
  require is_in(set, id)
  claim 0 <= set - only(id) < set
  claim every other: HoopId {
    is_in(set - only(id), other) == (other != id and is_in(set, other))
  }

  claim every kept: HoopSet {
    if (kept & (set - only(id))) == kept { (kept & set) == kept and kept != set }
  }
}

proof fn giving_up(hoops: Deal, hand: HoopSet, hoop: Hoop, without: Prospect) {
  require members(hoops, hand).has(hoop),
    0 <= hand - only(hoop.id),
    is_right(hoops, hand - only(hoop.id), without)
  claim every sacrifice: Prospect {
    if sacrifice.kept == without.kept and sacrifice.score == without.score - hoop.applause {
      gives_up(hoops, hand, hoop, sacrifice)
    }
  }

  claim if can_stay_up(members(hoops, hand)) { without.kept == hand - only(hoop.id) }

  rest = hand - only(hoop.id)
  clearing_a_bit(hand, hoop.id)
  removing(hoops, hand, hoop, rest, each => each.applause)
  prove every routine: Routine {
    if keeps_up(routine, members(hoops, hand)) { keeps_up(routine, members(hoops, rest)) }
  }

  prove every routine: Routine {
    earnings(members(hoops, hand), routine)
      == earnings(members(hoops, rest), routine) + earned(hoop, routine)
  } by {
    removing(hoops, hand, hoop, rest, each => earned(each, routine))
  }
}

proof fn best_sacrifice_is_right(
  hoops: Deal,
  hand: HoopSet,
  sacrifices: [Prospect],
  best: Prospect,
) {
  require not can_stay_up(members(hoops, hand)), sacrifices.size == members(hoops, hand).size
  require every at in 0..sacrifices.size {
    gives_up(hoops, hand, members(hoops, hand)[at], sacrifices[at])
  }

  require sacrifices.has(best), every sacrifice in sacrifices { sacrifice.score <= best.score }
  claim is_right(hoops, hand, best)

  prove every routine: Routine { earnings(members(hoops, hand), routine) <= best.score }
}

proof fn keeping_earns_the_score(hoops: Deal, hand: HoopSet, prospect: Prospect, routine: Routine) {
  require is_right(hoops, hand, prospect), keeps_up(routine, members(hoops, prospect.kept))
  claim earnings(members(hoops, hand), routine) == prospect.score
  claim every hoop in members(hoops, prospect.kept) { members(hoops, hand).has(hoop) }

  kept = prospect.kept
  prove every id: HoopId {
    if is_in(kept, id) { is_in(hand, id) }
  }

  filter_sum(hoops, hoop => is_in(hand, hoop.id), hoop => earned(hoop, routine))
  filter_sum(hoops, hoop => is_in(hand, hoop.id), hoop => hoop.applause)
  filter_sum(hoops, hoop => is_in(kept, hoop.id), hoop => hoop.applause)
  prove every hoop in hoops {
    if is_in(kept, hoop.id) { gaps_fit(routine, hoop) }
  }

  prove 2 * applause_in(hoops, kept) - applause_in(hoops, hand)
    <= earnings(members(hoops, hand), routine)
}

proof fn score_is_reached(hoops: Deal, hand: HoopSet, prospect: Prospect) {
  require is_right(hoops, hand, prospect)
  claim any routine: Routine { earnings(members(hoops, hand), routine) == prospect.score }

  prove every routine: Routine {
    if keeps_up(routine, members(hoops, prospect.kept)) {
      earnings(members(hoops, hand), routine) == prospect.score
    }
  } by {
    keeping_earns_the_score(hoops, hand, prospect, routine)
  }
}

spec fn bits_of_first(draft: Draft, performer: Performer, count: Int) -> Int {
  require 0 <= count <= hoop_count

  draft.hoops[..count].sum(hoop => if draft.places[hoop.id] == :held(performer) {
    only(hoop.id)
  } else {
    0
  })
}

// Adding up the bits of a deal's hoops never carries.
proof fn sum_sets_bits(draft: Draft, performer: Performer, count: Int) {
  require 0 <= count <= hoop_count
  decreases count

  spec set = bits_of_first(draft, performer, count)
  claim 0 <= set < 1 << count
  claim every id in 0..hoop_count {
    is_in(set, id) == (id < count and draft.places[id] == :held(performer))
  }

  if count > 0 {
    sum_sets_bits(draft, performer, count - 1)
    before = bits_of_first(draft, performer, count - 1)
    prove set
      == before + if draft.places[count - 1] == :held(performer) { only(count - 1) } else { 0 }
  }
}
