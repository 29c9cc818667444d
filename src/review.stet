// Reviews a finished draft: your lead after each turn, and what each choice gave away.
part proofs/review

import ./draft { Draft, Move, Performer, Place, turn_count }
import ./hoop { Hoop, HoopId, hoop_count, letter }
import ./judge { earnings, is_unbeatable }
import ./outlook { Outlook }
import ./perfect { can_force, held_by, is_exact_lead, is_legal, played, two_goals_settle_the_lead }
import ./rival { Lead, first_move_to, perfect_lead }
import ./spin { Routine }

// From this point in the draft, you can force this lead, and no more.
spec fn is_exact(draft: Draft, lead: Int) -> Bool {
  is_exact_lead(draft, draft.places, draft.turns_taken, lead)
}

// Any lead that you could force from `other`, you can force from `draft`.
spec fn is_as_good(draft: Draft, other: Draft) -> Bool {
  every lead: Int {
    if can_force(other, other.places, other.turns_taken, :you, lead) {
      can_force(draft, draft.places, draft.turns_taken, :you, lead)
    }
  }
}

// The same deal before turn 1, had you passed and not opened, or opened and not passed.
spec fn other_start(draft: Draft) -> Draft { Draft.new(draft.hoops, draft.opener.other()) }

// The line has your exact starting lead, and exactly how much higher the other choice starts you.
spec fn tells_the_start(draft: Draft, line: Str) -> Bool {
  any lead: Lead {
    any other_lead: Lead {
      is_exact(draft.rewound_to(0), lead)
        and is_exact(other_start(draft), other_lead)
        and line
          == "With perfect play, you start {standing(lead)}."
            + if other_lead <= lead {
              ""
            } else if draft.opener == :you {
              " Passing was {other_lead - lead} better."
            } else {
              " Opening was {other_lead - lead} better."
            }
    }
  }
}

// The line has your exact lead, for the draft as it stood after this turn.
spec fn tells_the_turn(draft: Draft, turn: Int, line: Str) -> Bool {
  any lead: Lead {
    is_exact(draft.rewound_to(turn + 1), lead) and line.starts_with(turn_line(draft, turn, lead))
  }
}

// None of your choices gave anything away.
spec fn is_perfect(draft: Draft) -> Bool {
  is_as_good(draft.rewound_to(0), other_start(draft)) and every turn in 0..turn_count {
    if draft.mover_on(turn) == :you {
      is_as_good(draft.rewound_to(turn + 1), draft.rewound_to(turn))
    }
  }
}

// A choice that the review weighs: yours to open or pass, or either performer's move on a turn.
type Choice = start | turn(Int)

// What you did before turn 1, and what you could have done instead.
table Start | alternative: Str {
  open      | "Passing"
  pass      | "Opening"
}

fn your_start(draft: Draft) -> Start {
  if draft.opener == :you { :open } else { :pass }
}

// What a choice cost whoever made it. `leads` has your lead before each turn, and after the last.
fn given_away(draft: Draft, leads: [Lead], choice: Choice) -> Int {
  match choice {
    :start => {
      // With the other start, you and the rival change places, so your lead would be the rival's.
      // That saves a second search of the whole draft, which is the slow part.
      other_lead = -leads[0]
      max(other_lead - leads[0], 0)
    }
    :turn(turn) => {
      your_loss = leads[turn] - leads[turn + 1]
      if draft.mover_on(turn) == :you { your_loss } else { -your_loss }
    }
  }
}

fn standing(lead: Lead) -> Text {
  if lead > 0 { "{lead} ahead" } else if lead < 0 { "{-lead} behind" } else { "level" }
}

fn start_line(draft: Draft, leads: [Lead]) -> Text {
  loss = given_away(draft, leads, :start)
  "With perfect play, you start {standing(leads[0])}."
    + if loss > 0 { " {your_start(draft).alternative} was {loss} better." } else { "" }
}

fn turn_line(draft: Draft, turn: Int, lead: Lead) -> Text {
  name = if draft.mover_on(turn) == :you { "You" } else { "Rival" }
  move = draft.moves[turn]
  "{turn + 1}. {name} kept {letter(move.keep)} and tossed {letter(move.toss)}: "
    + "you're {standing(lead)}."
}

// A best move leaves the lead as it was before the turn.
fn advice(draft: Draft, outlook: Outlook, leads: [Lead], turn: Int) -> Text {
  proved require outlook.hoops == draft.hoops

  loss = given_away(draft, leads, :turn(turn))
  if loss == 0 { return "" }

  best = first_move_to(draft.rewound_to(turn), outlook, leads[turn])
    else panic("some move keeps the lead")
  " {letter(best.keep)} {letter(best.toss)} was {loss} better."
}

// The choice of yours that gave away most, or none if none gave anything. The earliest wins a tie.
fn costliest_choice(draft: Draft, leads: [Lead]) -> Choice? {
  var costliest = Choice.start
  for turn in 0..turn_count {
    if draft.mover_on(turn) == :you
        and given_away(draft, leads, :turn(turn)) > given_away(draft, leads, costliest) {
      costliest = :turn(turn)
    }
  }

  if given_away(draft, leads, costliest) > 0 { costliest } else { none }
}

fn conclusion(draft: Draft, leads: [Lead]) -> Text {
  claim (result == "You drafted perfectly.")
    == (leads[0] >= 0 and every turn in 0..turn_count {
      if draft.mover_on(turn) == :you { leads[turn + 1] >= leads[turn] }
    })

  match costliest_choice(draft, leads) {
    none => "You drafted perfectly."
    some(:start) => "Your costliest choice was to {your_start(draft).name}."
    some(:turn(turn)) => "Your costliest turn was turn {turn + 1}."
  }
}

pub fn review(draft: Draft, outlook: Outlook) -> List<Text> {
  proved require draft.is_over() and outlook.hoops == draft.hoops
  claim result.size == turn_count + 2
  claim tells_the_start(draft, result[0])
  claim every turn in 0..turn_count { tells_the_turn(draft, turn, result[turn + 1]) }
  claim (result.last() == "You drafted perfectly.") == is_perfect(draft)

  leads = List.filled_by(turn_count + 1, turns => perfect_lead(draft.rewound_to(turns), outlook))
  proof leads_judge_your_choices(draft, leads)

  var lines: List<Text> = [start_line(draft, leads)]
  for turn in 0..turn_count {
    lines.push(turn_line(draft, turn, leads[turn + 1]) + advice(draft, outlook, leads, turn))
  }

  lines + [conclusion(draft, leads)]
}
