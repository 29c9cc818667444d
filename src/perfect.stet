// Says what it means to draft perfectly, for claims to use.
import ./draft { Draft, Move, Performer, Place, turn_count }
import ./hoop { Hoop, hoop_count }
import ./judge { earnings, is_unbeatable }
import ./spin { Routine }

pub spec fn is_legal(draft: Draft, places: [Place], move: Move) -> Bool {
  places.size == hoop_count
    and places[move.keep] == :rack
    and places[move.toss] == :rack
    and draft.hoops[move.toss].applause < draft.hoops[move.keep].applause
}

pub spec fn played(places: [Place], mover: Performer, move: Move) -> [Place] {
  range_list(0, places.size).map(id => if id == move.keep {
    Place.held(mover)
  } else if id == move.toss {
    Place.held(mover.other())
  } else {
    places[id]
  })
}

pub spec fn held_by(draft: Draft, places: [Place], performer: Performer) -> [Hoop] {
  draft.hoops.filter(hoop => places.get(hoop.id) == Place.held(performer))
}

// Whether a performer can finish at least `lead` ahead, however the other drafts and performs. The
// draft gives the deal and the order of turns, and `places` is how things stand before `turn`.
pub spec fn can_force(
  draft: Draft,
  places: [Place],
  turn: Int,
  performer: Performer,
  lead: Int,
) -> Bool {
  decreases turn_count - turn

  if not (0 <= turn < turn_count) {
    return any routine: Routine {
      is_unbeatable(
        held_by(draft, places, performer.other()),
        earnings(held_by(draft, places, performer), routine) - lead,
      )
    }
  }

  mover = draft.mover_on(turn)
  if mover == performer {
    any move: Move {
      is_legal(draft, places, move)
        and can_force(draft, played(places, mover, move), turn + 1, performer, lead)
    }
  } else {
    every move: Move {
      if is_legal(draft, places, move) {
        can_force(draft, played(places, mover, move), turn + 1, performer, lead)
      }
    }
  }
}

// From these places, before this turn, you can force this lead, and no more.
pub spec fn is_exact_lead(draft: Draft, places: [Place], turn: Int, lead: Int) -> Bool {
  every goal: Int { can_force(draft, places, turn, :you, goal) == (goal <= lead) }
}

// Any lead that the mover could force before its turn, it can still force after.
pub spec fn gives_nothing_away(draft: Draft, places_after: [Place]) -> Bool {
  every lead in Int.min_value() + 1..=Int.max_value() {
    if can_force(draft, draft.places, draft.turns_taken, draft.mover(), lead) {
      can_force(draft, places_after, draft.turns_taken + 1, draft.mover(), lead)
    }
  }
}

pub proof fn smaller_leads_follow(
  draft: Draft,
  places: [Place],
  turn: Int,
  performer: Performer,
  lead: Int,
  smaller: Int,
) {
  require smaller <= lead
  decreases turn_count - turn
  claim if can_force(draft, places, turn, performer, lead) {
    can_force(draft, places, turn, performer, smaller)
  }

  if 0 <= turn < turn_count {
    mover = draft.mover_on(turn)
    prove every move: Move {
      if can_force(draft, played(places, mover, move), turn + 1, performer, lead) {
        can_force(draft, played(places, mover, move), turn + 1, performer, smaller)
      }
    } by {
      smaller_leads_follow(draft, played(places, mover, move), turn + 1, performer, lead, smaller)
    }
  }
}

pub proof fn two_goals_settle_the_lead(draft: Draft, places: [Place], turn: Int, lead: Int) {
  claim if can_force(draft, places, turn, :you, lead)
      and not can_force(draft, places, turn, :you, lead + 1) {
    is_exact_lead(draft, places, turn, lead)
  } by {
    prove every goal: Int { can_force(draft, places, turn, :you, goal) == (goal <= lead) } by {
      if goal <= lead {
        smaller_leads_follow(draft, places, turn, :you, lead, goal)
      } else {
        smaller_leads_follow(draft, places, turn, :you, goal, lead + 1)
      }
    }
  }
}
