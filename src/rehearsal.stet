// Tells the player what a routine would do, before the show.
import ./hoop { Hoop, letter }
import ./judge { score }
import ./spin { Routine, fall_beat, gaps_fit, keeps_up, stays_up }

pub fn spell(routine: Routine) -> Text {
  letters = routine.map(id => "{letter(id)}").join(" ")
  "{letters} ({routine.size.with_noun("beat", "beats")})"
}

// This is the only place where the computer calls a routine safe.
fn headline(hand: [Hoop], routine: Routine) -> Str {
  claim (result == "Safe: every hoop stays up.") == every hoop in hand { gaps_fit(routine, hoop) }
  claim result == "Safe: every hoop stays up." or result == "Not every hoop stays up."

  if hand.all(hoop => stays_up(routine, hoop)) {
    "Safe: every hoop stays up."
  } else {
    "Not every hoop stays up."
  }
}

fn explain_fall(routine: Routine, hoop: Hoop, fell: Size) -> Text {
  reason = if not routine.has(hoop.id) {
    "it's never pushed"
  } else if fell < hoop.limit {
    "its first push comes too late"
  } else {
    repeat = if fell >= routine.size { ", as the routine repeats" } else { "" }
    "it waits too long after beat {fell + 1 - hoop.limit}{repeat}"
  }

  "  {letter(hoop.id)} (limit {hoop.limit}) falls on beat {fell + 1}: {reason}."
}

pub fn rehearse(hand: [Hoop], routine: Routine) -> List<Text> {
  claim result.size >= 2 and result[1].starts_with("Safe") == keeps_up(routine, hand)

  // After the headline, there's a line for each hoop that falls.
  claim result.size == 2 + hand.count(hoop => not gaps_fit(routine, hoop))

  var lines: List<Text> = [
    "Rehearsing {spell(routine)}.",
    "{headline(hand, routine)} This would score {score(hand, routine)}.",
  ]
  for hoop in hand {
    if fall_beat(routine, hoop) is some(fell) { lines.push(explain_fall(routine, hoop, fell)) }
  }

  lines
}
