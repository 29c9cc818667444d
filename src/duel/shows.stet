// Performs the rehearsed routine, for `go` and `short`.
part of duel

const praise: Str = "No routine scores more with your hoops."

fn Duel.put_on_show(self, length: Length) -> Reply {
  // You perform what you rehearsed, and the rival gets the most that it can from its own hoops.
  claim before perform(draft, yours, rivals, shown, _) {
    draft == @draft
      and shown == length
      and @stage == :rehearsed(yours)
      and is_best_act(draft.hand(:rival), rivals)
      and wastes_no_beats(draft.hand(:rival), rivals)
  }

  claim before Duel.remark(_, performed) { @stage == :rehearsed(performed) }
  claim (perform called) == (@stage is :rehearsed(_))
  claim (result is :show(_)) == (@stage is :rehearsed(_))

  :rehearsed(routine) =
    @stage else return :answer(["You haven't rehearsed a routine yet.", @prompt()])

  rival_routine = @outlook.best_routine(hand_set(@draft, :rival))
  afterword = Afterword { remark: @remark(routine), seed: @seed, skill: @skill }
  :show(perform(@draft, routine, rival_routine, length, afterword))
}

// What's said of your act, after the verdict.
fn Duel.remark(self, performed: Routine) -> Text {
  claim (result == praise)
    == is_unbeatable(@draft.hand(:you), earnings(@draft.hand(:you), performed))

  best = @outlook.best_score(@your_hand_set())
  if score(@draft.hand(:you), performed) == best { return praise }

  "Your hoops could have scored {best}, with {spell(@outlook.best_routine(@your_hand_set()))}."
}
