// What `hint` says, in the draft and after it.
part of duel

fn Duel.draft_hint(self) -> Text {
  move = @computer_move(:pro)
  "A pro would keep {describe(@draft.hoops[move.keep])} and toss {letter(move.toss)}."
}

// Says what to aim for, and leaves the routine to the player.
fn Duel.routine_hint(self) -> Text {
  hand = @your_hand_set()
  dropped = @outlook.sacrifices(hand).map(hoop => "{letter(hoop.id)}")
  plan = if dropped.is_empty() { "keep every hoop up" } else { "give up {dropped.join(", ")}" }
  beats = @outlook.best_routine(hand).size.with_noun("beat", "beats")
  "The best that you can score is {@outlook.best_score(hand)}: {plan}, in a routine of {beats}."
}
