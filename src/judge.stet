// Scores the two acts, and names the winner.
import ./draft { Draft, Performer }
import ./hoop { Hoop }
import ./spin { Routine, gaps_fit, stays_up }

pub data Verdict { your_score: Int, rival_score: Int, winner: Performer? }

// The one count: a hoop earns its applause if its gaps fit, and otherwise costs as much.
pub spec fn earned(hoop: Hoop, routine: Routine) -> Int {
  if gaps_fit(routine, hoop) { hoop.applause } else { -hoop.applause }
}

pub spec fn earnings(hand: [Hoop], routine: Routine) -> Int {
  hand.sum(hoop => earned(hoop, routine))
}

// Whether no routine at all, of any length, earns more than this with the hand.
pub spec fn is_unbeatable(hand: [Hoop], score: Int) -> Bool {
  every routine: Routine { earnings(hand, routine) <= score }
}

// The routine pushes only the hand's own hoops, and no other earns more with them.
pub spec fn is_best_act(hand: [Hoop], routine: Routine) -> Bool {
  (every id in routine { hand.any(hoop => hoop.id == id) })
    and is_unbeatable(hand, earnings(hand, routine))
}

// Goes over the whole deal, so that no hoop that a performer holds can be left out.
spec fn earned_by(draft: Draft, performer: Performer, routine: Routine) -> Int {
  draft.hoops.sum(hoop => if draft.places[hoop.id] == :held(performer) {
    earned(hoop, routine)
  } else {
    0
  })
}

pub fn score(hand: [Hoop], routine: Routine) -> Int {
  claim result == earnings(hand, routine)

  var total = 0
  for hoop in hand {
    if stays_up(routine, hoop) { total += hoop.applause } else { total -= hoop.applause }
  }

  total
}

pub fn judge(draft: Draft, yours: Routine, rivals: Routine) -> Verdict {
  claim result.your_score == earned_by(draft, :you, yours)
  claim result.rival_score == earned_by(draft, :rival, rivals)
  claim (result.winner == :you) == (result.your_score > result.rival_score)
  claim (result.winner == :rival) == (result.rival_score > result.your_score)

  your_score = score(draft.hand(:you), yours)
  rival_score = score(draft.hand(:rival), rivals)
  winner: Performer? = if your_score == rival_score {
    none
  } else if your_score > rival_score {
    :you
  } else {
    :rival
  }

  Verdict { your_score, rival_score, winner }
}
