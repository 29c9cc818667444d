// Rehearses a routine, your own or `solve`'s.
part of duel

fn Duel.try_routine(edit self, routine: Routine) -> List<Text> {
  proved require @draft.is_over()

  // Your own hoops are tried on your whole hand. Any other routine just gets its refusal.
  claim if are_yours(@draft, routine) {
    @stage == :rehearsed(routine)
      and result.size >= 2
      and result[1].starts_with("Safe") == keeps_up(routine, @draft.hand(:you))
  } else {
    identical(self, old self)
      and names_any_rehearsed_routine(self, result)
      and result.size == if @stage is :rehearsed(_) { 2 } else { 1 }
  }

  if routine.first_where(id => @draft.places[id] != :held(:you)) is some(stray) {
    return @refuse_typo("{letter(stray)} isn't one of your hoops.")
  }

  @stage = :rehearsed(routine)
  rehearse(@draft.hand(:you), routine) + ["Type go to perform it, or rehearse another."]
}

fn Duel.solve(edit self) -> List<Text> {
  claim if @draft.is_over() {
    @stage is :rehearsed(routine)
      and is_best_act(@draft.hand(:you), routine)
      and wastes_no_beats(@draft.hand(:you), routine)
  }

  if not @draft.is_over() { return [too_early] }

  @try_routine(@outlook.best_routine(@your_hand_set()))
}
