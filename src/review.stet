// Reviews a finished draft: your lead after each turn, and what each choice gave away.
part proofs/review

import ./draft { Draft, Move, Performer, Place, turn_count }
import ./hoop { Hoop, HoopId, hoop_count, letter }
import ./judge { earnings, is_unbeatable }
import ./outlook { Outlook }
import ./perfect { can_force, held_by, is_exact_lead, is_legal, played, two_goals_settle_the_lead }
import ./rival { Lead, first_move_to, perfect_lead }
import ./spin { Routine }

// From this point in the draft, you can force this lead, and no more.
spec fn is_exact(draft: Draft, lead: Int) -> Bool {
  is_exact_lead(draft, draft.places, draft.turns_taken, lead)
}

// Any lead that you could force from `other`, you can force from `draft`.
spec fn is_as_good(draft: Draft, other: Draft) -> Bool {
  every lead: Int {
    if can_force(other, other.places, other.turns_taken, :you, lead) {
      can_force(draft, draft.places, draft.turns_taken, :you, lead)
    }
  }
}

// The same deal before turn 1, had you passed and not opened, or opened and not passed.
spec fn other_start(draft: Draft) -> Draft { Draft.new(draft.hoops, draft.opener.other()) }

fn standing(lead: Lead) -> Text {
  if lead > 0 { "{lead} ahead" } else if lead < 0 { "{-lead} behind" } else { "level" }
}

// What opening or passing cost you. With the other choice, you and the rival change places, so this
// lead would be the rival's. That saves a second search of the whole draft, which is the slow part.
fn given_away_at_start(lead: Lead) -> Int { max(-lead - lead, 0) }

// What the turn cost its own performer. `leads` has your lead before each turn, and after the last.
fn given_away(draft: Draft, leads: [Lead], turn: Int) -> Int {
  your_loss = leads[turn] - leads[turn + 1]
  if draft.mover_on(turn) == :you { your_loss } else { -your_loss }
}

fn start_line(draft: Draft, lead: Lead) -> Text {
  loss = given_away_at_start(lead)
  other_choice = if draft.opener == :you { "Passing" } else { "Opening" }
  "With perfect play, you start {standing(lead)}."
    + if loss > 0 { " {other_choice} was {loss} better." } else { "" }
}

fn turn_line(draft: Draft, turn: Int, lead: Lead) -> Text {
  name = if draft.mover_on(turn) == :you { "You" } else { "Rival" }
  move = draft.moves[turn]
  "{turn + 1}. {name} kept {letter(move.keep)} and tossed {letter(move.toss)}: "
    + "you're {standing(lead)}."
}

// A best move leaves the lead as it was before the turn.
fn advice(draft: Draft, outlook: Outlook, leads: [Lead], turn: Int) -> Text {
  proved require outlook.hoops == draft.hoops

  loss = given_away(draft, leads, turn)
  if loss == 0 { return "" }

  best = first_move_to(draft.rewound_to(turn), outlook, leads[turn])
    else panic("some move keeps the lead")
  " {letter(best.keep)} {letter(best.toss)} was {loss} better."
}

fn conclusion(draft: Draft, leads: [Lead]) -> Text {
  claim (result == "You drafted perfectly.")
    == (leads[0] >= 0 and every turn in 0..turn_count {
      if draft.mover_on(turn) == :you { leads[turn + 1] >= leads[turn] }
    })

  var costliest: Int? = none, most = given_away_at_start(leads[0])
  for turn in 0..turn_count {
    loss = given_away(draft, leads, turn)
    if draft.mover_on(turn) == :you and loss > most {
      costliest = turn
      most = loss
    }
  }

  if costliest is some(turn) { return "Your costliest turn was turn {turn + 1}." }
  if most == 0 { return "You drafted perfectly." }
  "Your costliest choice was to {if draft.opener == :you { "open" } else { "pass" }}."
}

pub fn review(draft: Draft, outlook: Outlook) -> List<Text> {
  proved require draft.is_over() and outlook.hoops == draft.hoops
  claim result.size == turn_count + 2

  // The first line has your exact lead, and exactly how much higher the other choice starts you.
  claim any lead: Lead {
    any other_lead: Lead {
      is_exact(draft.rewound_to(0), lead)
        and is_exact(other_start(draft), other_lead)
        and result[0]
          == "With perfect play, you start {standing(lead)}."
            + if other_lead <= lead {
              ""
            } else if draft.opener == :you {
              " Passing was {other_lead - lead} better."
            } else {
              " Opening was {other_lead - lead} better."
            }
    }
  }

  // You're praised exactly when none of your choices gave anything away.
  claim (result.last() == "You drafted perfectly.")
    == (is_as_good(draft.rewound_to(0), other_start(draft)) and every turn in 0..turn_count {
      if draft.mover_on(turn) == :you {
        is_as_good(draft.rewound_to(turn + 1), draft.rewound_to(turn))
      }
    })

  // Each turn's lead is exact, for the draft as it stood at that point.
  claim every turn in 0..turn_count {
    any lead: Lead {
      is_exact(draft.rewound_to(turn + 1), lead)
        and result[turn + 1].starts_with(turn_line(draft, turn, lead))
    }
  }

  leads = List.filled_by(turn_count + 1, turns => perfect_lead(draft.rewound_to(turns), outlook))
  proof other_start_negates_the_lead(draft.rewound_to(0), leads[0])
  proof exact_leads_compare(draft.rewound_to(0), leads[0], other_start(draft), -leads[0])
  prove every turn in 0..turn_count {
    is_as_good(draft.rewound_to(turn + 1), draft.rewound_to(turn))
      == (leads[turn + 1] >= leads[turn])
  } by {
    exact_leads_compare(
      draft.rewound_to(turn + 1),
      leads[turn + 1],
      draft.rewound_to(turn),
      leads[turn],
    )
  }

  var lines: List<Text> = [start_line(draft, leads[0])]
  for turn in 0..turn_count {
    lines.push(turn_line(draft, turn, leads[turn + 1]) + advice(draft, outlook, leads, turn))
  }

  lines + [conclusion(draft, leads)]
}
