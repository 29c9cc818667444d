// Why the other choice, to open or to pass, negates your starting lead, and why the leads then show
// whether a choice gave anything away.
part of review

// Each performer holds what the other did.
spec fn are_swapped(places: [Place], swapped: [Place]) -> Bool {
  places.size == hoop_count and swapped.size == hoop_count and every id in 0..hoop_count {
    match places[id] {
      :rack => swapped[id] == :rack
      :held(performer) => swapped[id] == :held(performer.other())
    }
  }
}

proof fn hands_are_swapped(
  draft: Draft,
  places: [Place],
  other: Draft,
  swapped: [Place],
  performer: Performer,
) {
  require other.hoops == draft.hoops, are_swapped(places, swapped)
  claim held_by(other, swapped, performer.other()) == held_by(draft, places, performer)

  filter_same(
    draft.hoops,
    hoop => swapped.get(hoop.id) == Place.held(performer.other()),
    hoop => places.get(hoop.id) == Place.held(performer),
  )
}

// A routine can only be improved on so many times.
proof fn best_routine_exists(hand: [Hoop], score: Int) {
  require any routine: Routine { earnings(hand, routine) >= score }
  decreases hand.sum(hoop => hoop.applause) - score
  claim any routine: Routine { is_unbeatable(hand, earnings(hand, routine)) }

  if not is_unbeatable(hand, score) { best_routine_exists(hand, score + 1) }
}

// Either you can force a lead, or the rival can hold you to less, as you could in the rival's
// place.
proof fn changing_places(
  draft: Draft,
  places: [Place],
  other: Draft,
  swapped: [Place],
  turn: Int,
  lead: Int,
) {
  require other.hoops == draft.hoops, other.opener == draft.opener.other()
  require are_swapped(places, swapped)
  decreases turn_count - turn
  claim can_force(draft, places, turn, :you, lead)
    != can_force(other, swapped, turn, :you, 1 - lead)

  if 0 <= turn < turn_count {
    mover = draft.mover_on(turn)
    prove every move: Move {
      is_legal(draft, places, move) == is_legal(other, swapped, move)
    }

    prove every move: Move {
      can_force(draft, played(places, mover, move), turn + 1, :you, lead)
        != can_force(other, played(swapped, mover.other(), move), turn + 1, :you, 1 - lead)
    } by {
      changing_places(
        draft,
        played(places, mover, move),
        other,
        played(swapped, mover.other(), move),
        turn + 1,
        lead,
      )
    }
  } else {
    yours = held_by(draft, places, :you)
    hands_are_swapped(draft, places, other, swapped, :you)
    hands_are_swapped(draft, places, other, swapped, :rival)
    best_routine_exists(yours, earnings(yours, [0]))
  }
}

proof fn other_start_negates_the_lead(start: Draft, lead: Lead) {
  require start.turns_taken == 0, is_exact(start, lead)
  claim is_exact(other_start(start), -lead)

  other = other_start(start)
  changing_places(start, start.places, other, other.places, 0, lead)
  changing_places(start, start.places, other, other.places, 0, lead + 1)
  two_goals_settle_the_lead(other, other.places, 0, -lead)
}

proof fn leads_judge_your_choices(draft: Draft, leads: [Lead]) {
  require draft.is_over(), leads.size == turn_count + 1
  require every turns in 0..=turn_count { is_exact(draft.rewound_to(turns), leads[turns]) }
  claim is_exact(other_start(draft), -leads[0])
  claim is_as_good(draft.rewound_to(0), other_start(draft)) == (leads[0] >= 0)
  claim every turn in 0..turn_count {
    is_as_good(draft.rewound_to(turn + 1), draft.rewound_to(turn))
      == (leads[turn + 1] >= leads[turn])
  }

  other_start_negates_the_lead(draft.rewound_to(0), leads[0])
}
